// The photo and billing servers that the end-to-end tests call, and the ways to make them fail.
import codec
import gzip
import server/scenarios {
  Behavior, Checkpoint, FakeResponse, OutgoingCall, PeerRequest, PeerResponse, Peers, set_peer,
  set_peer_behavior,
}

// Both servers on a good day. `charges` has the lift and the customer of each charge that was made.
pub shared type Servers {
  pub photographed: Set<Text> = Set(),
  keys: Map<Text, Moment> = Map(),  // Each key is forgotten an hour after its first use.
  pub charges: List<(Text, Text)> = [],
  pub bodies: List<Text> = [],  // of every charge that arrived, including repeats
  is_overloaded: Bool = false,  // It bills each charge, but answers that it's busy for two hours.
  loses_answers: Bool = false,  // It bills each charge, and hangs up ten seconds later.
  gzipped: Set<Text> = Set(),   // the lifts whose frames it compresses
  is_deploying: Bool = false,   // A gateway answers each look-up with a 404 page of its own.
}

pub Servers is Peers {
  fn respond(edit self, request: PeerRequest) -> FakeResponse {
    expect request.header("authorization") == "Bearer {request.peer}-token"
    match (request.peer, request.route) {
      ("photos", ["GET", "lifts", lift, "frame"]) => {
        @photographed.add(lift)
        frame = FakeResponse { headers: [("content-type", "image/jpeg")], body: "frame of {lift}" }
        if @gzipped.has(lift) { compressed(frame) } else { frame }
      }
      ("billing", ["POST", "charges"]) => @charge(request)
      ("billing", ["GET", "charges", lift]) if not @is_deploying => FakeResponse {
        status: if @has_billed(lift) { 200 } else { 404 },
        body: receipt(lift),
      }
      else => FakeResponse { status: 404, body: "<html>Not Found</html>" }
    }
  }
}

fn compressed(plain: FakeResponse) -> FakeResponse {
  FakeResponse {
    headers: plain.headers + [("content-encoding", "gzip")],
    binary_body: gzip.compress(plain.body),
  }
}

fn Servers.charge(edit self, request: PeerRequest) -> FakeResponse {
  @bodies.push(request.body)
  lift = request.text_at("lift_id")
  expect @photographed.has(lift) and request.text_at("photo") == codec.base64("frame of {lift}")

  key = request.header("idempotency-key") else return FakeResponse { status: 400 }
  @keys.retain((_, first_used) => request.at - first_used < 1h)
  if not @keys.has(key) {
    expect not @has_billed(lift)  // No lift is ever billed twice.
    @keys[key] = request.at
    @charges.push((lift, request.text_at("customer")))
  }

  if @is_overloaded {
    return FakeResponse { status: 503, headers: [("retry-after", "7200")] }
  }

  if @loses_answers { return FakeResponse { status: 0, delay_ms: 10_000 } }

  FakeResponse { status: 201, body: receipt(lift) }
}

pub fn Servers.new() -> Servers { Servers {} }
pub fn Servers.set_overloaded(edit self, is_overloaded: Bool) { @is_overloaded = is_overloaded }
pub fn Servers.set_deploying(edit self, is_deploying: Bool) { @is_deploying = is_deploying }
pub fn Servers.lose_answers(edit self, loses_answers: Bool) { @loses_answers = loses_answers }
pub fn Servers.gzip_frames(edit self, lift_ids: [Text]) { @gzipped = Set.of(lift_ids) }
fn Servers.has_billed(self, lift: Str) -> Bool { @charges.any(((billed, _)) => billed == lift) }
fn receipt(lift: Str) -> Text { "\{\"lift_id\":\"{lift}\"\}" }

// Sets what the billing server does with charges. It goes on answering look-ups, with a token
// delay, since `:ok` would leave them to the first rule.
pub fn set_charges(response: PeerResponse) {
  set_peer("billing", response)
  set_peer_behavior("billing", Behavior { path: "/charges/", response: :slow(1ms) })
}

pub type Call = look_up | photo | charge

pub fn set_call(call: Call, response: PeerResponse) {
  match call {
    :look_up => set_peer_behavior("billing", Behavior { path: "/charges/", response })
    :photo => set_peer("photos", response)
    :charge => set_charges(response)
  }
}

pub fn calls_since(since: Checkpoint) -> List<OutgoingCall> {
  since.outgoing_calls("GET") + since.outgoing_calls("POST")
}

pub fn expect_no_calls(since: Checkpoint) { expect calls_since(since).is_empty() }
