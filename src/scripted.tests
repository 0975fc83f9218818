// A server on a simulated socket, which does the next thing in its script at each request.
import test_peers { Step, with_peers }

pub type Reply = stall | reset | status(Int) | raw(Text)

pub data Heard { at_ms: Int, message: Text }
pub data Exchange<R> { result: R, requests: List<Heard> }

fn steps(reply: Reply) -> List<Step> {
  match reply {
    :stall => []
    :reset => [Step { action: :reset }]
    :status(status) => test_peers.response_steps(5, status, "")
    :raw(text) => [test_peers.send(5, text), Step { action: :close }]
  }
}

// The last reply is repeated for any further requests. With no replies, connections are refused.
pub fn against<R: Owned>(script: [Reply], program: concurrent fn() -> R) -> Exchange<R> {
  server = test_peers.Server { port: 80, opens_at_ms: if script.is_empty() { 1 << 40 } else { 0 } }
  var requests = List<Heard>()
  run = with_peers(1h, [server], [], (event, received) => {
    message = test_peers.read_http_message(edit received) else return []
    reply = script[min(requests.size, script.size - 1)]
    requests.push(Heard { at_ms: event.at_ms, message })
    steps(reply)
  }, program)

  Exchange { result: take run.result else panic("the program didn't finish"), requests }
}

// A whole response. `headers` are lines that each end in CR LF.
pub fn response(status: Int, headers: Str, body: Str) -> Reply {
  :raw(
    "HTTP/1.1 {status} X\r\nconnection: close\r\n{headers}content-length: {body.size}\r\n\r\n{body}"
  )
}
