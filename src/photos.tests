import client
import fake_net
import ./scripted { Exchange, Reply, against, response }

with fake_net, Http = client.new_pool(quiet: true)

const jpeg = "content-type: Image/JPEG; q=1\r\n"

fn fetch_from(script: [Reply]) -> Exchange<Photos.fetch> {
  api = web.Client { site: web.site("http://photos:80") }
  against(script, () => with Photos = PhotoServer(api) { Photos.fetch("L1") })
}

test "a photo is fetched, even after a stall, a reset or an error" {
  trouble: Reply = each(:stall, :reset, :status(500), :status(429))
  exchange = fetch_from([trouble, response(200, jpeg, "frame")])
  expect exchange.result == :found(Photo { media_type: "image/jpeg", bytes: "frame".bytes })
  expect exchange.requests.size == 2
  expect exchange.requests[1].message.starts_with("GET /lifts/L1/frame ")
}

test "anything but a whole image is no photo" {
  for (reply, reason) in [
    (Reply.status(404), "status 404"),
    (response(206, jpeg, "fra"), "status 206"),
    (response(200, "content-type: text/html\r\n", "sign in"), "the answer isn't an image"),
    (response(200, "", "frame"), "the answer isn't an image"),
    (response(200, jpeg, ""), "the image is empty"),
    (
      :raw("HTTP/1.1 200 OK\r\n{jpeg}\r\nfra"),
      "the image came without a length, so it may be cut short",
    ),
  ] {
    expect fetch_from([reply]).result == :unavailable(reason)
  }

  cut_short = Reply.raw("HTTP/1.1 200 OK\r\n{jpeg}content-length: 5\r\n\r\nfra")
  expect fetch_from([cut_short]).result is :failing(_)
}

const as_sent = Photos.fetch.found(Photo { media_type: "image/jpeg", bytes: "frame".bytes })
const compressed = Photos.fetch.unavailable("the image came compressed")

table Coding | word: Str    | packs: Bool {
  blank      | ""           | false
  identity   | "identity"   | false
  shouted    | "IDENTITY"   | false
  spaced     | " Identity " | false
  gzip       | "gzip"       | true
  upper_gzip | "GZIP"       | true
  deflate    | "deflate"    | true
  brotli     | "br"         | true
  unknown    | "identity2"  | true
}

type Codings = List<Coding> where it.size <= 3
type EncodingHeaders = List<(Bool, Codings)> where it.size <= 3

// The header is a list, and it may be repeated.
test "an image is a photo just if none of its encodings packs it" (headers: EncodingHeaders) {
  var lines = "{jpeg}"
  for (has_capitals, codings) in headers {
    name = if has_capitals { "Content-Encoding" } else { "content-encoding" }
    lines.add("{name}: {codings.map(coding => "{coding.word}").join(",")}\r\n")
  }

  is_packed = headers.any(((_, codings)) => codings.any(coding => coding.packs))
  expect fetch_from([response(200, lines, "frame")]).result
    == if is_packed { compressed } else { as_sent }
}

test "an encoding is noticed however oddly it's sent" {
  for reply in [
    response(200, "{jpeg}content-encoding: identity,\r\n gzip\r\n", "frame"),
    response(200, "{jpeg}content-encoding : gzip\r\n", "frame"),
    response(200, "{jpeg}connection: content-encoding\r\ncontent-encoding: gzip\r\n", "frame"),
    response(200, "{jpeg}content-encoding: gzip\r\n", ""),
    :raw("HTTP/1.1 200 OK\r\n{jpeg}content-encoding: gzip\r\n\r\nframe"),
  ] {
    expect fetch_from([reply]).result == compressed
  }

  not_utf8 = web.Headers { head: concat([jpeg, "content-encoding: gzip,", [0xff], "\r\n"]) }
  expect read_photo(web.Response { status: 200, headers: not_utf8, body: "frame".bytes })
    == compressed
}

// The client itself refuses any transfer encoding that it can't undo.
test "an image may come in chunks, but not with a transfer encoding that packs it" {
  (coding, is_photo) = each(("chunked", true), ("gzip, chunked", false), ("gzip", false))
  head = "HTTP/1.1 200 OK\r\n{jpeg}transfer-encoding: {coding}\r\n\r\n"
  result = fetch_from([:raw("{head}5\r\nframe\r\n0\r\n\r\n")]).result
  expect if is_photo { result == as_sent } else { result is :failing(_) }
}

test "a server that stalls or refuses connections is given up on" {
  stalled = fetch_from([:stall])
  expect stalled.result is :failing(_) and stalled.requests.size == 3
  expect 30_000 <= stalled.requests[1].at_ms - stalled.requests[0].at_ms < 31_000
  expect fetch_from([]).result is :failing(_)
}

// A look-up comes before the fetch, and it's only good for as long as a key is remembered.
test "a fetch doesn't wait for hours when it's asked to" {
  exchange = fetch_from([response(429, "retry-after: 7200\r\n", ""), response(200, jpeg, "frame")])
  expect exchange.result == :failing("status 429") and exchange.requests.size == 1
}
