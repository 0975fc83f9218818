// A ledger that has been used with --decisions refuses every bill without them.
import tasks
import server/scenarios {
  CommandResult, Peers, checkpoint, main_host, power_loss, read_file, run_command, write_file,
}
import /src/main {
  bill_command, decided_bill, expect_a_retry_to_finish, ledger_files, needs_decisions, were_void,
  with_tool,
}
import /src/samples { decision_header, lift_header }
import ./days { decide, write_doubtful_day }
import ./servers { Servers, expect_no_calls }

with scenarios
with Peers = Servers()

test "a ledger that has been used with decisions refuses any day without them" {
  with_tool(() => {
    write_file("idle.csv", lift_header)
    decide([])
    upload = each("lifts.csv", "idle.csv")
    _ = run_command("bill schedule.csv {upload} --ledger ledger --decisions decisions.csv")

    (since, before) = (checkpoint(), ledger_files())
    expect run_command(bill_command) == needs_decisions and ledger_files() == before
    expect_no_calls(since)
    expect run_command("preview schedule.csv lifts.csv").exit_code == 0
  })
}

test "a run with decisions that can't start leaves the ledger as it was" {
  with_tool(() => {
    decide([])
    write_file("bad.csv", "{decision_header}T7-999,void,,")
    before = ledger_files()
    command = each(
      "{bill_command} --decisions bad.csv",
      "{bill_command} --decisions none.csv",
      "{decided_bill} none.csv",
      "{decided_bill} --rate 0",
      "BILLING_TOKEN= {decided_bill}",
      "PHOTO_URL=nowhere {decided_bill}",
    )
    expect run_command(command).exit_code == 2 and ledger_files() == before
    expect_a_retry_to_finish()
  })
}

test "a run without decisions is refused during or after one with them" {
  with_tool(() => {
    write_doubtful_day()
    decide([])
    commands = [decided_bill, bill_command]
    runs = simulate(only: [], () => tasks.map_index(2, n => run_command(commands[n])))
    if runs[1].exit_code == 2 {
      expect runs[0].exit_code == 1 and Peers.charges == [("T7-105", "garage")]
    } else {
      // It had the ledger first, so the other run was kept out or found the day billed.
      expect runs[1].stderr.ends_with(", 3 billed\n") and not runs[0].stdout.contains(",held,")
    }
  })
}

test "nothing is sent if needs-decisions.txt can't be saved" {
  with_tool(() => {
    decide([])
    before = ledger_files()

    // The first sync is the file's, and the second is the folder's, once the file has its name.
    (syncs, exit_code) = each((0, 2), (1, 1))
    main_host().edit_disk(disk => { disk.syncs_before_failure = syncs })
    run = run_command(decided_bill)
    expect run.exit_code == exit_code and Peers.photographed.is_empty()
    if exit_code == 2 {
      expect ledger_files() == before
    } else {
      expect run.stderr == "binlift: 5 lifts, 5 ledger_failed\n"
      expect run_command(bill_command) == needs_decisions
    }
  })
}

test "if needs-decisions.txt is half saved, a customer's bill still lists only their lifts" {
  with_tool(() => {
    decide([])
    main_host().edit_disk(disk => { disk.syncs_before_failure = 1 })
    run = run_command("{decided_bill} --customer garage")
    expect run.exit_code == 1 and run.stdout.lines().size == 2 and Peers.photographed.is_empty()
    expect run.stdout.contains("\nT7-105,3,garage,ledger_failed,")
  })
}

test "wherever a run with decisions is cut off, a rerun without them bills no held or void lift" {
  with_tool(() => {
    write_doubtful_day()
    decide(["T7-104,void,,"])
    since = checkpoint()
    run = simulate(() => run_command(decided_bill))
    power_loss()

    // A run that was stopped before it saved this file has called nobody, and hasn't started.
    if read_file("ledger/needs-decisions.txt") is none {
      expect_no_calls(since)
      expect not run.stdout.contains(",held,")
    } else {
      refusal = needs_decisions.stderr.trim_end()
        + if read_file("ledger/voids.txt") is none { "" } else { "; {were_void}: T7-104" }
      expect run.exit_code != 2
        and run_command(bill_command) == CommandResult { exit_code: 2, stderr: "{refusal}\n" }
    }

    expect run_command(decided_bill).exit_code == 1 and Peers.charges == [("T7-105", "garage")]
  })
}
