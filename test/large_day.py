#!/usr/bin/env python3
"""Runs the built program on a day of 100,000 bins, with real sockets and a real ledger.

Each story has its own folder, ledger and servers, so it can be read and changed alone.
"""
import csv
import io
import os
import subprocess
import sys
import threading
from collections import Counter, namedtuple

sys.path.insert(0, os.path.join(os.path.dirname(__file__), "..", "example"))
from servers import Servers

BINS = 100_000
OVERAGES = [f"again-{n}" for n in range(0, BINS, 1000)]
LARGEST_FRAME = 64 << 20
TIME_LIMIT = 120

LIFT_HEADER = "lift_id,time,x_cm,y_cm,tag"
BILL = "bill schedule.csv lifts.csv --ledger ledger --rate 1000"
DECIDED_BILL = f"{BILL} lost.csv --decisions decisions.csv"
WORKSHEET = "worksheet schedule.csv lifts.csv lost.csv"


class ScriptedServers(Servers):
    """The example's stand-ins, with frames of any size and a charge that gets no answer."""

    def __init__(self):
        super().__init__()
        self.frame_sizes = {}
        self.unanswered_charge = None  # This counts from 1.
        self.lost_its_answer = threading.Event()

    def frame(self, lift):
        return lift.encode().ljust(self.frame_sizes.get(lift, 50_000), b"\xff")

    def answers_charge(self):
        if self.charges.total() != self.unanswered_charge:
            return True
        self.lost_its_answer.set()
        return False


Result = namedtuple("Result", "stdout stderr rows")


def start(servers, command):
    env = servers.environment()
    pipes = dict(stdout=subprocess.PIPE, stderr=subprocess.PIPE, text=True)
    return subprocess.Popen([env["PROGRAM"], *command.split()], env=env, **pipes)


def run(servers, command, exit_code=0):
    with start(servers, command) as program:
        try:
            stdout, stderr = program.communicate(timeout=TIME_LIMIT)
        finally:
            program.kill()
    assert program.returncode == exit_code, (command, program.returncode, stderr[-200:])
    return Result(stdout, stderr, list(csv.DictReader(io.StringIO(stdout))))


def expect_statuses(result, **expected):
    statuses = Counter(row["status"] for row in result.rows)
    assert statuses == expected, statuses


def write_lines(path, lines):
    with open(path, "w") as file:
        file.writelines(f"{line}\n" for line in lines)


def write_day():
    """Each bin is lifted once, half of them with no tag read, and some are lifted again.

    In lost.csv, a truck that lost its position has uploaded another lift for each bin, far to the
    south, where no order by x helps to find the nearest.
    """
    schedule = ["bin_id,customer,tag,x_cm,y_cm,paid_lifts"]
    lifts, lost = [LIFT_HEADER], [LIFT_HEADER]
    for n in range(BINS):
        x, y = n % 300 * 800, n // 300 * 800
        schedule.append(f"{n},customer-{n},E{n:X},{x},{y},1")
        tag = f"E{n:X}" if n % 2 else ""
        lifts.append(f"first-{n},2027-01-07T06:00:00Z,{x + 350},{y},{tag}")
        if n % 1000 == 0:
            lifts.append(f"again-{n},2027-01-07T09:00:00Z,{x},{y - 350},")
        lost.append(f"lost-{n},2027-01-07T11:00:00Z,{x},-500000000,")

    write_lines("schedule.csv", schedule)
    write_lines("lifts.csv", lifts)
    write_lines("lost.csv", lost)


def rule_on_a_billed_day(servers):
    """Bills lifts.csv, refunds those charges, and voids all of lost.csv but lost-1, which counts.

    Returns the rows of decisions.csv.
    """
    run(servers, BILL)
    rows = run(servers, WORKSHEET).rows
    for row in rows:
        if row["status"] == "flagged":
            row["decision"] = "count" if row["lift_id"] == "lost-1" else "void"
        elif row["status"] == "held":
            row["refunded"] = "yes"

    with open("decisions.csv", "w", encoding="utf-8-sig", newline="") as decisions:
        writer = csv.DictWriter(decisions, rows[0].keys())
        writer.writeheader()
        writer.writerows(rows)
    return rows


def a_killed_bill_is_finished_by_the_next(servers):
    servers.unanswered_charge = 40
    with start(servers, BILL) as first:
        got_that_far = servers.lost_its_answer.wait(TIME_LIMIT)
        first.kill()
    assert got_that_far

    retry = run(servers, BILL)
    expect_statuses(retry, paid=BINS, already_billed=40, billed=60)
    assert retry.stderr == "binlift: 100,100 lifts, 100,000 paid, 60 billed, 40 already_billed\n"
    assert servers.charges == Counter(OVERAGES), servers.charges


def the_largest_frame_is_billed_and_a_larger_one_holds_nothing_up(servers):
    servers.frame_sizes = {OVERAGES[0]: LARGEST_FRAME, "too-large": LARGEST_FRAME + 1}
    late = ["too-large,2027-01-07T10:00:00Z,0,0,", "after-it,2027-01-07T10:01:00Z,0,0,"]
    write_lines("late.csv", [LIFT_HEADER, *late])

    report = run(servers, f"{BILL} late.csv --patience 1", exit_code=1)
    assert "\ntoo-large,0,customer-0,not_billed," in report.stdout
    assert servers.charges == Counter([*OVERAGES, "after-it"]), servers.charges


def a_worksheet_finds_the_nearest_bin_for_each_lost_lift(servers):
    sheet = run(servers, WORKSHEET)
    expect_statuses(sheet, flagged=BINS, held=len(OVERAGES), paid=len(OVERAGES))
    for row in sheet.rows:
        if row["status"] == "flagged":
            n = int(row["lift_id"].removeprefix("lost-"))
            assert (row["bin_id"], row["distance_cm"]) == (str(n % 300), "500000000"), row


def one_customers_run_keeps_every_ruling_and_charges_nobody_else(servers):
    decided = rule_on_a_billed_day(servers)
    rulings = {row["lift_id"] for row in decided if row["decision"] or row["refunded"]}
    sheet = run(servers, f"{WORKSHEET} --decisions decisions.csv --customer customer-0")
    assert {row["lift_id"] for row in sheet.rows} == rulings | {"first-0"}

    report = run(servers, f"{DECIDED_BILL} --customer customer-0")
    statuses = [(row["lift_id"], row["status"]) for row in report.rows]
    assert statuses == [("first-0", "paid"), ("again-0", "refunded")], statuses
    assert servers.charges == Counter(OVERAGES), servers.charges


def the_rulings_are_obeyed_and_a_bill_that_has_lost_them_is_refused(servers):
    rule_on_a_billed_day(servers)
    report = run(servers, DECIDED_BILL)
    expect_statuses(report, paid=BINS, refunded=len(OVERAGES), void=BINS - 1, billed=1)
    assert run(servers, f"{BILL} lost.csv", exit_code=2).stdout == ""

    # A fresh worksheet is saved over the decisions. The refusal names every void, however many.
    write_lines("decisions.csv", run(servers, WORKSHEET).stdout.splitlines())
    refusal = run(servers, f"{DECIDED_BILL} --customer customer-0", exit_code=2)
    named = refusal.stderr.rstrip().rpartition(": ")[2].split(", ")
    assert named == sorted(f"lost-{n}" for n in range(BINS) if n != 1), refusal.stderr[-200:]
    assert refusal.stdout == ""
    assert servers.charges == Counter([*OVERAGES, "lost-1"]), servers.charges


top = os.getcwd()
for story in [
    a_killed_bill_is_finished_by_the_next,
    the_largest_frame_is_billed_and_a_larger_one_holds_nothing_up,
    a_worksheet_finds_the_nearest_bin_for_each_lost_lift,
    one_customers_run_keeps_every_ruling_and_charges_nobody_else,
    the_rulings_are_obeyed_and_a_bill_that_has_lost_them_is_refused,
]:
    folder = os.path.join(top, story.__name__)
    os.makedirs(os.path.join(folder, "ledger"))
    os.chdir(folder)
    write_day()
    with ScriptedServers() as servers:
        story(servers)
