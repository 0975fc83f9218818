// No lift is billed twice, whatever happens to the servers, the run or the ledger.
import tasks
import server/scenarios {
  Peers, checkpoint, main_host, move_clock, read_file, remove_file, run_command, set_peer,
  start_command, wait,
}
import /src/main { bill_command, expect_a_retry_to_finish, expect_report, with_tool }
import ./days { write_two_overages }
import ./servers { Servers, expect_no_calls, set_charges }

with scenarios
with Peers = Servers()

test "the overages are billed, and a second run sends nothing" {
  with_tool(() => {
    first = run_command(bill_command)
    expect first.exit_code == 0 and first.stdout.contains("\nT7-103,1,bakery,billed,\n")
    expect first.stderr == "binlift: 5 lifts, 2 paid, 1 flagged, 2 billed\n"

    since = checkpoint()
    expect run_command(bill_command).stderr
      == "binlift: 5 lifts, 2 paid, 1 flagged, 2 already_billed\n"
    expect_no_calls(since)
    expect_a_retry_to_finish()
  })
}

test "a charge whose answer never came is unconfirmed, and isn't made again" {
  with_tool(() => {
    set_charges(each(:slow(40s), :late(10s)))
    run = run_command(bill_command)
    expect run.exit_code == 1 and run.stderr.ends_with("2 unconfirmed\n")

    wait(each(1m, 48h))
    expect Peers.charges.size == 2
    set_peer("billing", :ok)
    expect_a_retry_to_finish()
  })
}

test "a retry that overtakes a late charge doesn't repeat it" {
  with_tool(() => {
    set_charges(:late(20s))
    expect run_command(bill_command).stderr.ends_with("2 unconfirmed\n")
      and Peers.charges.is_empty()

    set_peer("billing", :ok)
    expect_a_retry_to_finish()
    wait(1m)
    expect Peers.charges.size == 2
  })
}

test "a charge isn't sent again after a wait that outlasts its key" {
  with_tool(() => {
    Peers.set_overloaded(true)
    expect start_command(bill_command).wait_for_exit(15m) == 1 and Peers.charges.size == 1

    Peers.set_overloaded(false)
    wait(2h)
    expect_a_retry_to_finish()
  })
}

// Ctrl-Z uses up a call's time limit. The machine's sleep doesn't, and only moves the date on.
test "a charge isn't tried again after the run was suspended for longer than its key lasts" {
  with_tool(() => {
    Peers.lose_answers(true)
    run = start_command(bill_command)
    wait(5s)
    expect Peers.charges.size == 1

    if each(true, false) { main_host().pause(8h) } else { move_clock(8h) }
    Peers.lose_answers(false)
    expect run.wait_for_exit(9h) == 1 and run.stdout().contains("\nT7-103,1,bakery,unconfirmed,")
    expect_a_retry_to_finish()
  })
}

test "a lost ledger doesn't get a lift billed again, even once its key is forgotten" {
  with_tool(() => {
    expect_a_retry_to_finish()
    for lift in ["T7-103", "T7-105"] {
      expect read_file("ledger/{lift}.json") is not none
      remove_file("ledger/{lift}.json")
    }

    wait(each(50m, 48h))
    expect run_command(bill_command).stdout.ends_with(
      `garage,already_billed,"the billing server has a charge for this lift, but the ledger doesn't"`
        + "\n"
    )
    expect_a_retry_to_finish()
  })
}

test "a gateway's 404 gets no lift billed, whatever the ledger holds" {
  with_tool(() => {
    write_two_overages()
    Peers.lose_answers(true)
    expect run_command("{bill_command} --customer ann").stderr.ends_with(", 1 unconfirmed\n")

    wait(48h)
    Peers.lose_answers(false)
    Peers.set_deploying(true)
    since = checkpoint()
    expect_report(bill_command, 1, [
      "L1,1,ann,unconfirmed,billing: the answer doesn't name the lift",
      "L2,2,bob,not_billed,billing: the answer doesn't name the lift",
    ])
    expect run_command("{bill_command} --patience 1").stdout.contains(`not_billed,"not tried`)
    expect since.outgoing_calls("POST").is_empty()

    Peers.set_deploying(false)
    expect_report(bill_command, 0, ["L1,1,ann,already_billed,", "L2,2,bob,billed,"])
  })
}

test "whatever fails, a retry leaves each overage billed once" {
  with_tool(() => {
    _ = simulate(() => run_command(bill_command))
    wait(each(0s, 48h))
    expect_a_retry_to_finish()
  })
}

test "two runs at once bill each overage once, whether or not they share a ledger" {
  with_tool(() => {
    commands = [
      bill_command,
      each(bill_command, "bill schedule.csv lifts.csv --ledger other-ledger"),
    ]
    set_peer("billing", :flaky(30))
    _ = simulate(only: [], () => tasks.map_index(2, n => run_command(commands[n])))
    set_peer("billing", :ok)
    expect_a_retry_to_finish()
  })
}

test "a bill for one customer and another at once bill each overage once" {
  with_tool(() => {
    ledger_option = each("--ledger ledger", "--ledger other-ledger")
    commands = [
      "{bill_command} --customer garage",
      "bill schedule.csv lifts.csv {ledger_option} {each("", "--customer bakery")}",
    ]
    _ = simulate(only: [], () => tasks.map_index(2, n => run_command(commands[n])))
    expect_a_retry_to_finish()
  })
}
