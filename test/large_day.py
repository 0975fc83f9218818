#!/usr/bin/env python3
"""Bills a large day with the built program and real sockets, kills it partway, and rules on it."""
import base64
import collections
import contextlib
import csv
import io
import json
import os
import subprocess
import threading
from http.server import BaseHTTPRequestHandler, ThreadingHTTPServer

BINS = 100_000
OVERAGES = [f"again-{n}" for n in range(0, BINS, 1000)]
KILL_AT = 40
TOO_LARGE = "too-large"

charges = collections.Counter()
lost_its_answer = threading.Event()


def frame(lift):
    # One frame has the largest size that the program accepts, and one has a byte more.
    sizes = {OVERAGES[0]: 64 << 20, TOO_LARGE: (64 << 20) + 1}
    return lift.encode().ljust(sizes.get(lift, 50_000), b"\xff")


class Servers(BaseHTTPRequestHandler):
    """Both servers. This billing server ignores keys, so any repeated charge shows."""

    protocol_version = "HTTP/1.1"
    disable_nagle_algorithm = True

    def reply(self, status, media_type, body):
        self.send_response(status)
        self.send_header("content-type", media_type)
        self.send_header("content-length", str(len(body)))
        self.end_headers()
        with contextlib.suppress(ConnectionError):  # The program hangs up on a frame that's too large.
            self.wfile.write(body)

    def receipt(self, status, lift):
        self.reply(status, "application/json", json.dumps({"lift_id": lift}).encode())

    def do_GET(self):
        kind, lift = self.path.split("/")[1:3]
        if kind == "lifts":
            self.reply(200, "image/jpeg", frame(lift))
        else:
            self.receipt(200 if lift in charges else 404, lift)

    def do_POST(self):
        charge = json.loads(self.rfile.read(int(self.headers["content-length"])))
        lift = charge["lift_id"]
        if base64.b64decode(charge["photo"]) != frame(lift):
            return self.receipt(422, lift)

        charges[lift] += 1
        if charges.total() == KILL_AT:
            lost_its_answer.set()
        else:
            self.receipt(201, lift)

    def log_message(self, *_):
        pass


def write_day():
    """Each bin is lifted once, half of them with no tag read, and some are lifted again."""
    with open("schedule.csv", "w") as schedule, open("lifts.csv", "w") as lifts:
        print("bin_id,customer,tag,x_cm,y_cm,paid_lifts", file=schedule)
        print("lift_id,time,x_cm,y_cm,tag", file=lifts)
        for n in range(BINS):
            x, y = n % 300 * 800, n // 300 * 800
            print(f"{n},customer-{n},E{n:X},{x},{y},1", file=schedule)
            tag = f"E{n:X}" if n % 2 else ""
            print(f"first-{n},2027-01-07T06:00:00Z,{x + 350},{y},{tag}", file=lifts)
            if n % 1000 == 0:
                print(f"again-{n},2027-01-07T09:00:00Z,{x},{y - 350},", file=lifts)


write_day()
os.mkdir("ledger")
server = ThreadingHTTPServer(("127.0.0.1", 0), Servers)
threading.Thread(target=server.serve_forever, daemon=True).start()
url = f"http://127.0.0.1:{server.server_port}"
env = dict(os.environ, PHOTO_URL=url, PHOTO_TOKEN="p", BILLING_URL=url, BILLING_TOKEN="b")
command = [env["PROGRAM"], *"bill schedule.csv lifts.csv --ledger ledger --rate 100".split()]

with subprocess.Popen(command, env=env, stdout=subprocess.DEVNULL) as first:
    got_that_far = lost_its_answer.wait(120)
    first.kill()
assert got_that_far

retry = subprocess.run(command, env=env, capture_output=True, text=True, timeout=120)
assert retry.returncode == 0, retry.stderr
statuses = collections.Counter(row["status"] for row in csv.DictReader(io.StringIO(retry.stdout)))
expected = {"paid": BINS, "already_billed": KILL_AT, "billed": len(OVERAGES) - KILL_AT}
assert statuses == expected, statuses
assert charges == collections.Counter(OVERAGES), charges
assert retry.stderr == "binlift: 100,100 lifts, 100,000 paid, 60 billed, 40 already_billed\n"

with open("extra.csv", "w") as extra:
    print(f"lift_id,time,x_cm,y_cm,tag\n{TOO_LARGE},2027-01-07T10:00:00Z,0,0,", file=extra)
    print("after-it,2027-01-07T10:01:00Z,0,0,", file=extra)
command += ["extra.csv", "--patience", "1"]
late = subprocess.run(command, env=env, capture_output=True, text=True, timeout=120)
assert late.returncode == 1, late.stderr
assert f"\n{TOO_LARGE},0,customer-0,not_billed," in late.stdout
assert TOO_LARGE not in charges and charges["after-it"] == 1


def run(*arguments):
    result = subprocess.run(arguments, env=env, capture_output=True, text=True, timeout=120)
    return result.returncode, list(csv.DictReader(io.StringIO(result.stdout)))


# The office now rules on the day. A truck that lost its position has also uploaded a lift for each
# bin, far to the south, where no order by x helps to find the nearest.
with open("lost.csv", "w") as lost:
    print("lift_id,time,x_cm,y_cm,tag", file=lost)
    for n in range(BINS):
        print(f"lost-{n},2027-01-07T11:00:00Z,{n % 300 * 800},-500000000,", file=lost)
day = ["schedule.csv", "lifts.csv", "lost.csv"]
code, sheet = run(env["PROGRAM"], "worksheet", *day)
statuses = collections.Counter(row["status"] for row in sheet)
assert code == 0 and statuses == {"flagged": BINS, "held": len(OVERAGES), "paid": len(OVERAGES)}

for row in sheet:
    if row["status"] == "flagged":
        n = int(row["lift_id"].removeprefix("lost-"))
        assert (row["bin_id"], row["distance_cm"]) == (str(n % 300), "500000000"), row
        row["decision"] = "count" if n == 1 else "void"
    elif row["status"] == "held":
        row["refunded"] = "yes"
with open("decisions.csv", "w", encoding="utf-8-sig", newline="") as decisions:
    writer = csv.DictWriter(decisions, sheet[0].keys())
    writer.writeheader()
    writer.writerows(sheet)

before = charges.copy()
bill = [env["PROGRAM"], "bill", *day, "--ledger", "ledger"]

# One customer phones first. Their worksheet keeps every ruling, and their bill charges nobody else.
for_one = ["--decisions", "decisions.csv", "--customer", "customer-0"]
code, own_sheet = run(env["PROGRAM"], "worksheet", *day, *for_one)
rulings = {row["lift_id"] for row in sheet if row["decision"] or row["refunded"]}
assert code == 0 and {row["lift_id"] for row in own_sheet} == rulings | {"first-0"}
code, report = run(*bill, *for_one)
statuses = [(row["lift_id"], row["status"]) for row in report]
assert code == 0 and statuses == [("first-0", "paid"), ("again-0", "refunded")], statuses
assert charges == before, charges - before

code, report = run(*bill, "--decisions", "decisions.csv")
statuses = collections.Counter(row["status"] for row in report)
expected = {"paid": BINS, "refunded": len(OVERAGES), "void": BINS - 1, "billed": 1}
assert code == 0 and statuses == expected, statuses
assert run(*bill) == (2, [])
assert charges - before == {"lost-1": 1}, charges - before

# A fresh worksheet is saved over the decisions. The refusal names every void, however many.
with open("decisions.csv", "w") as decisions:
    subprocess.run([env["PROGRAM"], "worksheet", *day], stdout=decisions, check=True, timeout=120)
before = charges.copy()
refusal = subprocess.run([*bill, *for_one], env=env, capture_output=True, text=True, timeout=120)
assert (refusal.returncode, refusal.stdout) == (2, "") and charges == before
named = refusal.stderr.rstrip().rpartition(": ")[2].split(", ")
assert named == sorted(f"lost-{n}" for n in range(BINS) if n != 1), refusal.stderr[-200:]
