// The photo server, which keeps the camera frame of each lift.
import web
import ./lifts { LiftId }

pub data Photo { media_type: Text, bytes: List<u8> }

pub port Photos {
  // `unavailable` says that this lift has no usable photo, and `failing` that the server is in
  // trouble: it gave no whole answer, or a 429 or a 5xx.
  fetch(lift: LiftId) within forever -> found(Photo) | unavailable(Text) | failing(Text)
}

pub type PhotoServer { api: web.Client }

pub fn PhotoServer.new(api: web.Client) -> PhotoServer {
  retry = web.Retry { max_attempts: 3, statuses: [429, 500, 502, 503, 504] }
  PhotoServer { api: web.Client { ..api, timeout: 30s, retry } }
}

pub PhotoServer is Photos {
  fn fetch(self, lift: LiftId) -> Photos.fetch {
    // A photo is the whole of what the photo server sent.
    claim if result is :found(photo) {
      any web.Client.send returned :response(response) { read_photo(response) == :found(photo) }
    }

    sent = @api.send("/lifts/{lift}/frame", web.Request { max_body: 64 << 20 })
    match sent {
      :response(response) => read_photo(response)
      :too_large(200, _) => :unavailable(sent.describe())
      else => :failing(sent.describe())
    }
  }
}

// A sign-in page, gzip data or half a picture would settle no dispute, so none counts as a photo.
fn read_photo(response: web.Response) -> Photos.fetch {
  claim if result is :found(photo) {
    response.status == 200
      and photo.bytes == response.body
      and not photo.bytes.is_empty()
      and photo.media_type.starts_with("image/")
      and not (response.truncated or response.maybe_truncated)
  }

  if response.status is 429 | 500..=599 { return :failing("status {response.status}") }
  if response.status != 200 { return :unavailable("status {response.status}") }

  media_type = (response.header("content-type") else "").cut(';').0.trim().lower_ascii()
  if not media_type.starts_with("image/") { return :unavailable("the answer isn't an image") }
  if is_encoded(response.headers) { return :unavailable("the image came compressed") }
  if response.truncated or response.maybe_truncated {
    return :unavailable("the image came without a length, so it may be cut short")
  }

  if response.body.is_empty() { return :unavailable("the image is empty") }

  :found(Photo { media_type, bytes: response.body })
}

// The header is a list, and may be repeated. `get` and `all` would skip a value that isn't UTF-8.
fn is_encoded(headers: web.Headers) -> Bool {
  headers.raw().any(((name, value)) => {
    name.equals_no_case_ascii("content-encoding")
      and value.split(',').any(coding => coding.trim().lower_ascii() is not "" | "identity")
  })
}
