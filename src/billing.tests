import client
import codec
import fake_net
import ./scripted { Exchange, Reply, against, response }

with fake_net, Http = client.new_pool(quiet: true)

const receipt = response(201, "", `{"lift_id":"L1"}`)

fn submit_sample(deadline: Moment) -> Billing.submit {
  charge = Charge { lift_id: "L1", customer: "ann", bin_id: 7, time: Moment.epoch() }
  Billing.submit(charge, Photo { media_type: "image/jpeg", bytes: "frame".bytes }, deadline)
}

fn server(rate: RequestsPerSecond) -> BillingServer {
  BillingServer(web.Client { site: web.site("http://billing:80") }, rate)
}

fn submit_to(script: [Reply]) -> Exchange<Billing.submit> {
  provider = server(10)
  against(script, () => with Billing = provider { submit_sample(new_deadline()) })
}

test "a charge carries its photo, and has the same key at every attempt" {
  trouble: Reply = each(:stall, :reset, :status(500), :status(429), :status(503))
  exchange = submit_to([trouble, receipt])
  expect exchange.result == :accepted and exchange.requests.size == 2
  for request in exchange.requests {
    expect request.message.starts_with("POST /charges ")
    expect request.message.contains("\r\nidempotency-key: overage-L1\r\n")
    expect request.message.ends_with(
      `{"lift_id":"L1","customer":"ann","bin_id":7,"time":"1970-01-01T00:00:00.000Z",`
        + `"photo_type":"image/jpeg","photo":"ZnJhbWU="}`
    )
  }
}

test "any charge and any photo reach the server unchanged" (charge: Charge, photo: Photo) {
  provider = server(10)
  exchange = against([:status(422)], () => with Billing = provider {
    Billing.submit(charge, photo, new_deadline())
  })

  [request] = exchange.requests else panic("a refused charge is sent once")
  sent = json.parse(request.message.cut_text("\r\n\r\n").1 else "")
  expect sent.at("lift_id").text() == charge.lift_id
  expect sent.at("customer").text() == charge.customer
  expect sent.at("bin_id").json() == "{charge.bin_id}"
  expect sent.at("time").text() == "{charge.time}"
  expect sent.at("photo_type").text() == photo.media_type
  expect sent.at("photo").text() == codec.base64(photo.bytes)
}

test "a charge that certainly wasn't made is refused or unreachable" {
  expect submit_to([:status(422)]).result == :refused("status 422")
  expect submit_to([:status(429)]).result == :unreachable("status 429")
  expect submit_to([]).result is :unreachable(_)
}

test "a charge that may have been made is unconfirmed" {
  scripts: List<List<Reply>> = [
    [:stall],
    [:reset],
    [:status(500)],
    [:status(408)],
    [:status(409)],
    [:status(499)],
    [:stall, :status(422)],
    [response(503, "retry-after: 7200\r\n", "")],
    [response(507, "retry-after: 1\r\n", "")],
    [response(503, "retry-after: 1\r\n", ""), :status(429)],
    [response(503, "retry-after: 1\r\n", ""), :status(422)],
    [response(303, "location: /sign-in\r\n", "")],
    [response(200, "", "<html>")],
    [response(201, "", `{"lift_id":"L2"}`)],
  ]

  // Each gets a run of its own, since a Retry-After also holds up the calls that follow it.
  expect submit_to(each(scripts)).result is :unconfirmed(_)
}

test "no attempt starts after the deadline" {
  provider = server(10)
  (time_left, attempts) = each((0s, 0), (20s, 1), (50s, 2))
  exchange =
    against([:stall], () => with Billing = provider { submit_sample(Clock.now() + time_left) })

  expect exchange.requests.size == attempts
  if attempts == 0 {
    expect exchange.result
      == :unreachable("not sent, because it's invalid: its deadline has passed")
  } else {
    expect exchange.result is :unconfirmed(_)
  }
}

test "a call is tried three times, for 30 seconds each" {
  provider = server(10)
  is_charge = each(true, false)
  exchange = against([:stall], () => with Billing = provider {
    if is_charge {
      submit_sample(new_deadline()) is :unconfirmed(_)
    } else {
      Billing.look_up("L1") is :unknown(_)
    }
  })

  times = exchange.requests.map(request => request.at_ms)
  expect exchange.result and times.size == 3
  for at in 1..3 { expect 30_000 <= times[at] - times[at - 1] < 31_000 }
}

test "only a receipt or a 404 that names the lift answers a look-up" {
  cases: List<(Reply, Billing.look_up)> = [
    (response(200, "", `{"lift_id":"L1"}`), :present),
    (response(404, "", `{"lift_id":"L1"}`), :absent),
    (response(404, "", `{ "error": "no such charge", "lift_id": "L1" }`), :absent),
    (:status(404), :unknown("the answer doesn't name the lift")),
    (response(404, "", "<html>No /charges/L1"), :unknown("the answer doesn't name the lift")),
    (response(404, "", `{"error":"no route"}`), :unknown("the answer doesn't name the lift")),
    (response(404, "", `{"lift_id":"l1"}`), :unknown("the answer doesn't name the lift")),
    (response(410, "", `{"lift_id":"L1"}`), :unknown("status 410")),
    (:status(500), :unknown("status 500")),
    (response(200, "", "<html>"), :unknown("the answer doesn't name the lift")),
  ]
  for (reply, expected) in cases {
    provider = server(10)
    exchange = against([reply], () => with Billing = provider { Billing.look_up("L1") })
    expect exchange.result == expected
    expect exchange.requests[0].message.starts_with("GET /charges/L1 ")
  }
}

test "requests stay under the rate limit, and retries count too" {
  provider = server(3)
  exchange = against([:status(500), receipt, :reset, receipt], () => with Billing = provider {
    for _ in 0..20 { expect submit_sample(new_deadline()) == :accepted }
  })

  times = exchange.requests.map(request => request.at_ms)
  expect times.size == 22 and times[21] < 9000
  for at in 3..times.size { expect times[at] - times[at - 3] >= 1000 }
}

test "a request to slow down is obeyed" {
  exchange = submit_to([response(429, "retry-after: 20\r\n", ""), receipt])
  expect exchange.result == :accepted
  expect exchange.requests[1].at_ms - exchange.requests[0].at_ms >= 20_000
}
