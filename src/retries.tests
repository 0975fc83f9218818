// A model in which nothing could be billed would pass the proof too. These tests show that this one
// bills a lift, and that it notices a second charge.
import ./photos { Photos }
import ./samples

// Every call succeeds, and whatever is sent arrives a second later.
shared type GoodDay {}

GoodDay is Chance {
  fn happens(self) -> Bool { true }
  fn delays(self) -> List<u32> { [1] }
  fn entry(self) -> Entry? { none }
}

GoodDay is Photos {
  fn fetch(self, _lift: LiftId) -> Photos.fetch {
    :found(Photo { media_type: "image/jpeg", bytes: "frame".bytes })
  }
}

GoodDay is Ledger {
  fn read(self, _lift: LiftId) -> Ledger.read { :missing }
  fn write(self, _entry: Entry) -> Ledger.write { :done }
  fn remove(self, _lift: LiftId) -> Ledger.remove { :done }
}

GoodDay is Billing {
  fn submit(self, _charge: Charge, _photo: Photo, _deadline: Moment) -> Billing.submit { :accepted }
  fn look_up(self, _lift: LiftId) -> Billing.look_up { :absent }
}

with Chance, Photos, Ledger, Billing = GoodDay {}

fn turn_of(id: LiftId) -> Turn { Turn { finding: samples.overage(id), put_off: none } }

test "the model bills an overage once, whether or not its answer is lost" {
  Billing.submit.answer_next(each(:accepted, :unconfirmed("timed out")))
  expect times_billed("a", [turn_of("a"), turn_of("b"), turn_of("a")]) == 1
  expect times_billed("a", [turn_of("b")]) == 0
}

test "the model bills a lift again if it's sent once its key is forgotten" {
  var world = World { lift: "a" }
  expect take_turn(edit world, turn_of("a")) == :billed

  charge = Billing.submit.calls[0].args.charge
  world = World { ..world, now: 7200, turn_began: 7200 }
  with Billing = edit world {
    _ = Billing.submit(charge, Photo { media_type: "", bytes: [] }, billing.new_deadline())
  }

  expect world.times_billed == 2
}
