// The billing server, which prices each overage and puts it on the customer's invoice.
import json { Json }
import rate_limit
import web
import ./lifts { LiftId }
import ./photos { Photo }
import ./schedule { BinId, Customer }

pub data Charge { lift_id: LiftId, customer: Customer, bin_id: BinId, time: Moment }

pub port Billing {
  // After `refused` or `unreachable`, this call has billed nothing. After `unconfirmed`, it may
  // have. No attempt starts once the deadline has passed.
  submit(charge: Charge, photo: Photo, deadline: Moment) within forever
    -> accepted | refused(Text) | unreachable(Text) | unconfirmed(Text)

  // Asks whether the lift has been billed. A charge that is still on its way counts as `absent`.
  look_up(lift: LiftId) within forever -> present | absent | unknown(Text)
}

// The deadline for a charge whose look-up is about to start. Until then, the server still remembers
// the key of any charge that the look-up came too early to see.
pub fn new_deadline() -> Moment {
  claim any Clock.now returned now { result <= now + 15m }

  Clock.now() + 15m
}

// This goes by the date, because the timers behind a time limit stop while the machine sleeps.
fn has_passed(deadline: Moment) -> Bool {
  claim any Clock.now returned now { result == (now >= deadline) }

  Clock.now() >= deadline
}

pub type RequestsPerSecond = Int where 1 <= it <= 1_000_000
pub type BillingServer { api: web.Client }

// The time limit leaves room for a look-up, a photo and a charge before the charge's deadline.
const retry = web.Retry { max_attempts: 3, statuses: [429, 500, 502, 503, 504], time_limit: 5m }

// Every attempt waits its turn under the rate limit, and a 429 pauses the ones that follow it.
pub fn BillingServer.new(api: web.Client, rate: RequestsPerSecond) -> BillingServer {
  max_rate = rate_limit.WindowLimit { n: rate, per: 1s }
  BillingServer { api: web.Client { ..api, timeout: 30s, retry, max_rate } }
}

data NewCharge is Json {
  lift_id: Text,
  customer: Text,
  bin_id: BinId,
  time: Moment,
  photo_type: Text,
  photo: List<u8>,
}

// What's read of a receipt, and of the 404 which says that a lift hasn't been billed.
data AnswerBody is Json { lift_id: Text }

const not_named = "the answer doesn't name the lift"

// A proxy or a wrong URL can answer 200 or 404 too, so the answer has to name the lift.
fn names_lift(response: web.Response, lift: LiftId) -> Bool {
  body = response.body.utf8() else return false
  json.try_decode<AnswerBody>(body)?.lift_id == lift
}

spec fn is_about(response: web.Response, lift: LiftId) -> Bool {
  response.body.utf8() is some(body)
    and json.try_decode<AnswerBody>(body) is some(answer)
    and answer.lift_id == lift
}

spec fn is_receipt(response: web.Response, lift: LiftId) -> Bool {
  200 <= response.status <= 299 and is_about(response, lift)
}

// What README.md says that the billing server hasn't billed.
spec fn is_turned_away(sent: web.SendResult) -> Bool {
  sent is :not_sent(_) | :invalid(_)
    or (sent.status() is some(status) and 400 <= status <= 499 and status is not 408 | 409 | 499)
}

pub BillingServer is Billing {
  fn submit(self, charge: Charge, photo: Photo, deadline: Moment) -> Billing.submit {
    // The proof in retries.stet relies on the key, and on what the port says of each answer.
    claim never uses network except [web.Client.send]
    claim before web.Client.send(client, _, call) {
      client.retry is none and call.headers == [("idempotency-key", "overage-{charge.lift_id}")]
    }

    // What leaves says just what the charge and its photo do.
    claim before web.Client.send(_, _, call) {
      any sent: NewCharge {
        json.spells(call.body.data(), sent)
          and sent.lift_id == charge.lift_id
          and sent.customer == charge.customer
          and sent.bin_id == charge.bin_id
          and sent.time == charge.time
          and sent.photo_type == photo.media_type
          and sent.photo == photo.bytes
      }
    }

    // Each attempt has a check of the deadline to itself.
    claim before web.Client.send {
      web.Client.send.calls.size < has_passed.calls.size
        and last has_passed(checked) returned false
        and checked == deadline
    }

    claim if result is :refused(_) | :unreachable(_) {
      every web.Client.send returned sent { is_turned_away(sent) }
    }

    claim if result is :accepted {
      any web.Client.send returned :response(response) { is_receipt(response, charge.lift_id) }
    }

    body = json.encode(NewCharge {
      lift_id: charge.lift_id,
      customer: charge.customer,
      bin_id: charge.bin_id,
      time: charge.time,
      photo_type: photo.media_type,
      photo: photo.bytes,
    })

    // The key depends on the lift alone, so it's the same in every attempt of every run.
    key = "overage-{charge.lift_id}"
    call = web.Request { method: "POST", headers: [("idempotency-key", key)], body: :json(body) }

    // Each attempt is judged here, since the client would take a 503 with a Retry-After to mean
    // that nothing was done, and the billing server doesn't promise that.
    one_try = web.Client { ..@api, retry: none }
    var may_be_billed = false
    sent = web.with_retries(call, retry, () => {
      if has_passed(deadline) { return :invalid("its deadline has passed") }

      attempt = one_try.send("/charges", call)
      if not billed_nothing(attempt) { may_be_billed = true }
      attempt
    })

    read_answer(sent, charge.lift_id, may_be_billed)
  }

  fn look_up(self, lift: LiftId) -> Billing.look_up {
    // Nothing is concluded from an answer that doesn't name the lift.
    claim if result is :absent {
      any web.Client.send returned :response(response) {
        response.status == 404 and is_about(response, lift)
      }
    }

    claim if result is :present {
      any web.Client.send returned :response(response) { is_receipt(response, lift) }
    }

    sent = @api.send("/charges/{lift}", web.Request {})
    :response(response) = sent else return :unknown(sent.describe())
    if not response.ok() and response.status != 404 { return :unknown("status {response.status}") }
    if not names_lift(response, lift) { return :unknown(not_named) }
    if response.ok() { :present } else { :absent }
  }
}

// A 4xx turns a charge away, but for three. A 409 says that another request has used this key, and
// that one may have billed the lift. A 408 or a 499 can come from a gateway that stopped waiting
// after it had passed the charge on.
fn billed_nothing(attempt: web.SendResult) -> Bool {
  status = attempt.status() else return attempt.shows_not_done()
  attempt.shows_not_done() and status is 400..=499 and status is not 408 | 409 | 499
}

fn read_answer(sent: web.SendResult, lift: LiftId, may_be_billed: Bool) -> Billing.submit {
  :response(response) = sent else {
    return if may_be_billed { :unconfirmed(sent.describe()) } else { :unreachable(sent.describe()) }
  }

  if response.ok() {
    return if names_lift(response, lift) { :accepted } else { :unconfirmed(not_named) }
  }

  status = "status {response.status}"
  if may_be_billed { return :unconfirmed(status) }

  // A 429 says nothing against this charge, and the next is likely to get one too.
  if response.status == 429 { :unreachable(status) } else { :refused(status) }
}
