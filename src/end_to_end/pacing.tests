// How hard the servers are pressed: --rate and --patience.
import server/scenarios {
  Behavior, Peers, checkpoint, run_command, set_peer, set_peer_behavior, start_command,
}
import /src/main { bill_command, with_tool }
import ./days { write_overages }
import ./servers { Call, Servers, set_call, set_charges }

with scenarios
with Peers = Servers()

test "the billing server gets as many requests a second as --rate says, and no more" {
  with_tool(() => {
    (option, rate) = each(("--rate 2", 2), ("", 10), ("--rate 11", 11))
    write_overages(rate + 2)

    // The first run leaves a charge in doubt, so that the second has one to resume too.
    set_charges(:status(500))
    expect run_command("{bill_command} --patience 1").exit_code == 1
    set_peer("billing", :ok)

    since = checkpoint()
    expect run_command("{bill_command} {option}").exit_code == 0
    calls = since.outgoing_calls("GET /charges/") + since.outgoing_calls("POST /charges")
    times = calls.map(call => call.at).sorted()
    expect times.size == 2 * (rate + 2) and times[rate - 1] - times[0] < 1000
    for at in rate..times.size { expect times[at] - times[at - rate] >= 1000 }
  })
}

test "a failing server is called for as many overages as --patience says" {
  with_tool(() => {
    (option, patience) = each(("--patience 1", 1), ("", 5), ("--patience 6", 6))
    write_overages(7)
    set_charges(:status(500))
    run = run_command("{bill_command} {option}")
    expect Peers.photographed.size == patience
    expect run.exit_code == 1
      and run.stderr == "binlift: 7 lifts, {7 - patience} not_billed, {patience} unconfirmed\n"
  })
}

test "any trouble with a server counts against the patience, whichever call meets it" {
  with_tool(() => {
    set_call(
      each(Call.all),
      each(:stall, :drop, :status(429), :status(500), :status(503), :status(507)),
    )
    run = start_command("{bill_command} --patience 1")
    expect run.wait_for_exit(15m) == 1
    expect run.stdout()
      .ends_with(`garage,not_billed,"not tried, because a server keeps failing"` + "\n")
  })
}

test "a photo server that stalls partway through each image is given up on" {
  with_tool(() => {
    write_overages(7)
    set_peer_behavior("photos", Behavior { send_duration: 10m })
    run = start_command("{bill_command} --patience 2")
    expect run.wait_for_exit(1h) == 1 and Peers.photographed.size == 2
  })
}

test "a photo or a charge that's refused doesn't hold up the next lift" {
  with_tool(() => {
    set_call(each(:photo, :charge), :status(each(400, 403, 404, 410, 413, 422)))
    run = run_command("{bill_command} --patience 1")
    expect run.stderr.ends_with("2 not_billed\n") and not run.stdout.contains("not tried")
  })
}
