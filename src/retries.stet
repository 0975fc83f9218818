// The proof that no lift is billed twice, however often the run is retried. It runs the real
// `settle` against a model of the ledger and the billing server. The program never calls this.
//
// The model is what the proof assumes, so keep it true of the real ones. It follows one lift, which
// can be any, and leaves whatever can go either way to chance. A kill needs no case of its own: it
// leaves the same traces as a turn whose remaining calls all fail and do nothing.
import ./billing { Billing, Charge }
import ./ledger { Entry, Ledger }
import ./lifts { LiftId }
import ./photos { Photo }
import ./reconcile { Finding }
import ./report { Status }
import ./settle { PutOff }

// The proof holds for every answer that this port can give.
pub port Chance {
  happens() -> Bool
  delays() -> List<u32>  // in seconds
  entry() -> Entry?
}

// The billing server remembers a key for at least this long after it has billed for it.
const key_seconds = 3600

// A charge arrives within this long of when the run took up its lift, or else never. That's the
// 15 minutes in which `BillingServer.submit` may start an attempt, and 45 for it to get there.
const delivery_seconds = 3600

type World {
  lift: LiftId,
  entry: Entry? = none,
  entry_on_disk: Entry? = none,  // what a power cut would leave
  is_ledger_intact: Bool = true,
  now: Int = 0,
  turn_began: Int = 0,
  on_its_way_until: Int = 0,  // Until then, a charge that was sent may arrive, any number of times.
  key_kept_until: Int = 0,
  times_billed: Int = 0,
}

spec fn World.may_be_billed(self) -> Bool { @times_billed > 0 or @now < @on_its_way_until }

spec fn World.is_safe(self) -> Bool {
  @is_server_safe() and (not @is_ledger_intact or @is_ledger_true())
}

// Whatever may be billed has an entry, and an entry says `billed` only once that's true.
spec fn World.is_ledger_true(self) -> Bool {
  (not @may_be_billed() or (@entry is not none and @entry_on_disk is not none))
    and (@times_billed > 0 or (@entry?.state != :billed and @entry_on_disk?.state != :billed))
}

// Why the rule holds: whatever is still on its way once the lift is billed will arrive while the
// key is kept.
spec fn World.is_server_safe(self) -> Bool {
  0 <= @times_billed <= 1
    and @turn_began <= @now
    and @on_its_way_until <= @turn_began + delivery_seconds
    and (@times_billed == 0 or @on_its_way_until <= @key_kept_until)
}

// Any amount of time goes by, and the server bills each charge that arrives without a known key.
fn World.pass_time(edit self) {
  for delay in Chance.delays() {
    invariant if (old self).is_server_safe() { @is_server_safe() }
    invariant @now >= old @now and @times_billed >= old @times_billed
    invariant if not (old self).may_be_billed() { not @may_be_billed() }

    @now += delay
    arrives = @now < @on_its_way_until and Chance.happens()
    if arrives and @now >= @key_kept_until {
      @times_billed += 1
      @key_kept_until = @now + key_seconds
    }
  }
}

// A change that wasn't confirmed may still have been made, with or without reaching the disk.
fn World.change_entry(edit self, entry: Entry?, is_confirmed: Bool) {
  if is_confirmed or Chance.happens() { @entry = entry }
  if is_confirmed or Chance.happens() { @entry_on_disk = entry }
}

// The ledger is lost, restored from a backup, swapped for another or edited by hand.
fn World.replace_ledger(edit self) {
  @entry = Chance.entry()
  @entry_on_disk = @entry
  @is_ledger_intact = false
}

// Each of these first gets an answer from outside, which for the proof can be anything, and only
// corrects it where the ledger or the server couldn't have given it.
World is Ledger {
  fn read(edit self, lift: LiftId) -> Ledger.read {
    answer = Ledger.read(lift)
    if lift != @lift { return answer }

    match answer {
      :found(_) | :missing => if @entry is some(entry) { :found(entry) } else { :missing }
      :failed(_) | :timed_out | :canceled | :malformed => answer
    }
  }

  fn write(edit self, entry: Entry) -> Ledger.write {
    answer = Ledger.write(entry)
    if entry.charge.lift_id == @lift { @change_entry(entry, answer is :done) }
    answer
  }

  fn remove(edit self, lift: LiftId) -> Ledger.remove {
    answer = Ledger.remove(lift)
    if lift == @lift { @change_entry(none, answer is :done) }
    answer
  }
}

World is Billing {
  fn submit(edit self, charge: Charge, photo: Photo, deadline: Moment) -> Billing.submit {
    answer = Billing.submit(charge, photo, deadline)
    @pass_time()
    if charge.lift_id != @lift or answer is :refused(_) | :unreachable(_) { return answer }

    @on_its_way_until = @turn_began + delivery_seconds
    @pass_time()
    if answer is :accepted and @times_billed == 0 {
      :unconfirmed("it hasn't arrived")
    } else {
      answer
    }
  }

  fn look_up(edit self, lift: LiftId) -> Billing.look_up {
    answer = Billing.look_up(lift)
    @pass_time()
    if lift != @lift { return answer }

    match answer {
      :present | :absent => if @times_billed > 0 { :present } else { :absent }
      :unknown(_) | :timed_out | :canceled | :malformed => answer
    }
  }
}

// One lift's turn in some run. Its verdict may differ from one run to the next.
pub data Turn { finding: Finding, put_off: PutOff? }

fn take_turn(edit world: World, turn: Turn) -> Status {
  proved require world.is_safe()
  claim world.is_safe()

  // The report is true of the customer's invoice, and of any charge that's still on its way.
  claim if turn.finding.lift.id == (old world).lift and (old world).is_ledger_intact {
    match result {
      :billed | :already_billed => world.times_billed == 1
      :paid | :flagged | :void | :held | :not_billed => not world.may_be_billed()
      :unconfirmed | :review | :refunded | :ledger_failed => true
      :overage => false
    }
  }

  world.turn_began = world.now
  with Ledger, Billing = edit world {
    (settle.settle(turn.finding, turn.put_off).outcome.status) catch _ { :ledger_failed }
  }
}

// The ledger's lock lets in one run at a time, and a run settles one lift at a time. So all the
// runs that ever use a ledger come to one list of turns.
pub fn times_billed(lift: LiftId, turns: [Turn]) -> Int {
  claim result <= 1

  var world = World { lift }
  for turn in turns {
    // Each turn, however it ends, leaves things safe for the next.
    invariant world.is_safe()

    _ = take_turn(edit world, turn)
    if Chance.happens() { world.entry = world.entry_on_disk }  // The power fails.
    if Chance.happens() { world.replace_ledger() }
    world.pass_time()
  }

  world.times_billed
}
