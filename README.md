# Bin Lift Reconciler
`binlift` matches the trucks' lifts against the day's scheduled bins, flags those that match none,
and bills each overage with its photo attached. Running it again bills no lift twice. The office can
[rule on doubtful lifts](#ruling-on-doubtful-lifts) before they're billed, and
[work on one customer at a time](#one-customer-at-a-time).

## Running it
Build it with `stet release -o out/binlift`, and ship the whole of out/. A preview calls no server:

    $ out/binlift preview example/schedule.csv example/lifts.csv
    lift_id,bin_id,customer,status,detail
    T7-101,1,bakery,paid,
    T7-102,2,florist,paid,
    T7-103,1,bakery,overage,
    T7-104,,,flagged,no tag was read and no bin is near
    T7-105,3,garage,overage,
    binlift: 5 lifts, 2 paid, 1 flagged, 2 overage

To bill, set `PHOTO_URL` and `BILLING_URL` (https, unless they're on this machine), and their bearer
tokens `PHOTO_TOKEN` and `BILLING_TOKEN`. The ledger records what has been sent, so make it once,
keep it, and use the same one for every run (see [If the ledger is lost](#if-the-ledger-is-lost)).

    $ mkdir ledger
    $ out/binlift bill example/schedule.csv example/lifts.csv --ledger ledger

Name **all of the day's uploads, and no other day's**, since they all count against the one schedule.
If the earliest and latest lifts are 24 hours or more apart, every command refuses to run, and names
those two lifts and their uploads. Flagged and void lifts count too, and a shift may cross midnight.
That's the only check: **a missing upload, or another day's that fits within 24 hours, goes
unnoticed.** The first can hide overages, and the second can get paid lifts billed.

| Option | Default | Meaning |
|-|-|-|
| `--tolerance CM` | 500 | How far from a bin a lift may be |
| `--decisions FILE` | | Apply the office's decisions, and hold the overages that are left in doubt |
| `--customer NAME` | | List and bill just this customer's lifts |
| `--rate N` | 10 | The most requests a second to the billing server, retries included. An overage takes two |
| `--patience N` | 5 | Stop calling once a server has failed for this many overages in a row |

An option that's given twice, even with the same value, stops any command with exit code 2. An upload
may be named twice.

## Input
Both kinds of file are CSV with a header, as in example/. Positions are whole centimetres on a flat
grid such as UTM, up to a billion either way. A tag may be blank. Two tags are one if they're the
same in Unicode's capitals, which is how the worksheet shows them. Accents still count.
- **The schedule** has `bin_id` (a whole number), `customer`, `tag`, `x_cm`, `y_cm` and `paid_lifts`.
- **An upload** has `lift_id`, `time` (RFC 3339), `x_cm`, `y_cm` and `tag`. An id is 1 to 200 letters,
  digits, `-` or `_`, and has to be unique across all trucks and days.

Other columns aren't read, and may share a heading, here and in the decisions. A column that's read
can't be there twice.

Spell each customer's name one way. Every command refuses a schedule with two names that, once
trimmed, differ only in case, or in whether an accented letter is one character or two. **Any other
difference makes two customers,** who don't share paid lifts, as with "Cafe" and "Café".

## Output
The report goes to standard output, and its summary to standard error.

| Status | Meaning |
|-|-|
| `paid` | The lift is one that the customer has paid for |
| `flagged` | It matches no bin, and isn't billed |
| `void` | The office has ruled that it counts for nobody |
| `overage` | In a preview, it's beyond the paid lifts. A preview doesn't read the ledger |
| `billed`, `already_billed` | It was billed by this run, or by an earlier one |
| `refunded` | It would be for `review`, but the office has marked it refunded |
| `held` | It's an overage that's in doubt, and isn't billed until the office decides |
| `not_billed` | It's an overage that hasn't been billed. Run again |
| `unconfirmed` | It may have been billed. Run again to find out and finish |
| `review` | It was sent earlier, and the input no longer supports that charge. The office has to [refund it](#correcting-a-billed-day) |
| `ledger_failed` | Its ledger entry couldn't be read or written. Mend that, or delete a damaged entry, and run again |

The exit code is 1 if any listed lift has one of the last five statuses, 2 if the run couldn't start, 3 if
the report couldn't be written, and otherwise 0. A run that exits with 2 has sent nothing, and leaves
the ledger unchanged. `worksheet` exits with 0 even if lifts are held.

## Ruling on doubtful lifts
With `--decisions`, a matched lift that has no decision is doubtful if it read no tag (`no tag`), or
else came at most 30 seconds after its bin's previous lift (`repeat`). An overage is `held` if it's
doubtful, or if it would be paid with the doubtful lifts left out (`earlier doubt`). No server is
called for a held or void lift, and the other overages are still billed.

**A false overage can escape doubt.** A second shake that reads the tag and comes more than 30
seconds later is billed, as is an overage that a wrong schedule causes. The worksheet doesn't list
those, so look through the preview too, and add a row to void one.

Each day has its own file of decisions. The routine is:

1. Print the worksheet, which always looks for doubts and calls no server. It lists each lift that's
   flagged, held, decided or marked refunded, and each doubtful lift of a customer with a held one.

       $ out/binlift worksheet example/schedule.csv example/lifts.csv > decisions.csv
       binlift: 5 lifts, 2 paid, 1 flagged, 1 overage, 1 held
       $ cat decisions.csv
       lift_id,decision,bin_id,refunded,status,detail,time,tag,customer,distance_cm
       T7-103,,1,,held,no tag,2027-01-07T06:02:00.000Z,,bakery,200
       T7-104,,3,,flagged,no tag was read and no bin is near,2027-01-07T06:20:00.000Z,,garage,5000

   The bin is the lift's own, or else the one with its tag, or else the nearest at any distance.
2. Fill it in with a spreadsheet, and save it as CSV with commas. If ids look like numbers, import
   those columns as text, or the spreadsheet may rewrite them. Only the first four columns are read,
   in any order, and their words may be in any case.

   | Column | Value | Meaning |
   |-|-|-|
   | `decision` | `count` | The lift counts against `bin_id` (in digits), whatever its position or tag |
   | `decision` | `void` | It counts for nobody |
   | `decision` | blank | It's undecided, and changing its `bin_id` does nothing |
   | `refunded` | `yes` or blank | Whether its [old charge](#correcting-a-billed-day) has been refunded |

   Any other word, a `count` without a scheduled bin, or a lift that's listed twice or isn't in the
   uploads stops the run with exit code 2.
3. Preview the result, and bill it.

       $ out/binlift preview example/schedule.csv example/lifts.csv --decisions decisions.csv
       $ out/binlift bill example/schedule.csv example/lifts.csv --decisions decisions.csv --ledger ledger

4. If lifts are still held, or an upload comes late, print a worksheet with your decisions carried
   over, and go back to step 2. **Print it to another file,** since `>` would empty the old one first.

       $ out/binlift worksheet example/schedule.csv example/lifts.csv --decisions decisions.csv > next.csv &&
           mv next.csv decisions.csv

Once `bill` has started with `--decisions`, **its ledger refuses every `bill` without the option,** for
any day, so that a rerun can't bill a held or void lift. The file needs-decisions.txt in the ledger
records that. It's saved once the input has been checked, and before any server is called. So if the
very first such run is refused, or is cut off before then, the ledger doesn't ask for the option yet.

**The ledger also remembers every void that `bill` has had,** whoever's it is, in the file voids.txt.
Nothing is sent until that's saved. A later `bill`, for any customer, stops with exit code 2 if such a
lift is in its uploads and is neither voided nor counted, and names each one. So a lift that was ever void
needs its `void` or `count` row in every later `bill` that has it. Previews and worksheets don't read the ledger, so they show such a lift as undecided, and a
worksheet may not list it. **Rule on it in the decisions that were refused,** and don't go back to an
older file, since a refused run's own voids aren't remembered.

**A void that no `bill` has had, an older `count` that's saved over it, or a lost ledger goes
unnoticed,** and the lift can be billed. So does a void whose `bill` stopped before it had saved
voids.txt, or was run with a release that didn't keep that file. Any other lift whose row is gone is
undecided again. A new ledger, or a backup from before the first decisions, accepts a `bill` without
the option. So keep each day's decisions, as well as the ledger.

## One customer at a time
When a customer phones or closes their account, give any command `--customer NAME`. Still name all of
the day's uploads. Each lift gets the same verdict as without the option, and bad input is refused
whoever it concerns.

    $ out/binlift preview example/schedule.csv example/lifts.csv --customer bakery
    lift_id,bin_id,customer,status,detail
    T7-101,1,bakery,paid,
    T7-103,1,bakery,overage,
    binlift: 2 lifts, 1 paid, 1 overage

NAME is trimmed, and has to be spelled exactly as in the schedule, or the run stops with exit code 2.
So settle a closing account before you take it off the day's schedule.

- **The report** lists the lifts that show that customer, void ones included. The summary and the exit
  code go by the lifts that are listed.
- **`bill`** bills only their overages, and a later run without the option bills the rest. It also
  lists a lift that was sent as their charge and is now `review` or `refunded`, whoever it shows now.
  If lifts that aren't listed need attention, a line on standard error counts them. **If that has any
  `ledger_failed`, one may hide a charge to this customer,** and a run without the option lists them.
- **The worksheet** has only their lifts to decide. A flagged lift is theirs if its suggested bin is.
  It also carries over everyone's decisions and refunded marks, so that it can replace the day's file
  in [the usual routine](#ruling-on-doubtful-lifts). **Leave those rows in,** and if the day already
  has decisions, print it as in step 4:

      $ out/binlift worksheet example/schedule.csv example/lifts.csv --decisions decisions.csv \
          --customer bakery > next.csv && mv next.csv decisions.csv

## The servers
| Server | Request | Answer |
|-|-|-|
| Photo | `GET /lifts/ID/frame` | 200 with an `image/…` of up to 64 MiB, chunked or with its length |
| Billing | `POST /charges`, with `Idempotency-Key: overage-ID` | 2xx with `{"lift_id": "ID"}`, or a 4xx other than 408, 409 or 499 if nothing was billed |
| Billing | `GET /charges/ID` | 200 with `{"lift_id": "ID"}`, or 404 with the same if the lift hasn't been billed |

A charge is JSON with `lift_id`, `customer`, `bin_id`, `time`, `photo_type` and `photo` (base64). The
billing server sets the price. It has to bill once for each key, and remember a key for at least an
hour. Each lift is looked up before it's charged for. A call is tried up to three times, for 30
seconds each. A charge that gets 408 or 499 stays `unconfirmed`, since a gateway may have passed it on.

**The billing server has to name the lift in a 404,** since a gateway can answer 404 too. Any other
404 is a failed look-up: no charge is sent, and the detail is `billing: the answer doesn't name the
lift`. So a server whose 404s don't name it gets nothing billed.

An image with any `Content-Encoding` but `identity` counts as no photo. No charge is sent for that
lift, and its detail is `no photo: the image came compressed`.

## Correcting a billed day
Correct the files or the decisions, and run `bill` again. Any new overages are billed, and each old
charge that the input no longer supports comes up for `review`, as when its lift is now held, void or
counted against another bin. That lift is never sent again, even for another customer. If a held
lift's charge was right, settle the doubt with `count`, and it's `already_billed` again.

**The office has to refund the others** on the billing server, since `binlift` never does. If the
detail says `may have been billed`, first check that it was. Then put `yes` under `refunded`, which
turns `review` into `refunded` and changes no other status. A worksheet doesn't read the ledger, so
add a row for the lift if it has none.

**A refunded lift isn't sent for the right customer.** So if it was billed to the wrong one, and a
preview now shows it as the right one's `overage`, the office has to raise that charge by hand.

Taking a billed lift out of the uploads neither undoes its charge nor reports it.

## If the ledger is lost
A new or empty folder, an older backup or a deleted entry gets nothing billed twice, since the
billing server is asked about each overage. If it has a charge that the ledger lacks, the lift is
`already_billed`, and the detail says so.

But only the ledger knows who was billed, and what's still unconfirmed. A lift that has lost its
entry never comes up for `review`, and may have been billed even though it's reported as `paid`,
`flagged`, `void`, `held` or `not_billed`. So if you correct such a day, check its charges by hand.

If voids.txt is damaged, every `bill` stops with exit code 2. Restore it from a backup, or delete it.
A void that it then lacks is forgotten until a `bill` has it again.

## What's proved, and what's only tested
Proved of the verdicts, for the options, bins, lifts and decisions as they were read:
- Each uploaded lift gets exactly one verdict, however often it was uploaded. They're taken earliest
  first, and by id in a tie. Two different events with one id stop the run.
- Lifts that are 24 hours or more apart are never counted against one schedule, and that check
  refuses no others. The wording of its message is only tested.
- No schedule is used that has two names which Unicode's default rules make the same but for case, or
  for how an accent is typed. That takes the library's `unicode.name_key` on trust. The Turkish ı and
  İ, and that other names are accepted, are only tested.
- A lift matches the nearest bin that's within `--tolerance` and has its tag, if it read one, with
  the lower id winning a tie. It's flagged only if there's no such bin. That goes for every command,
  except that a counted lift has the scheduled bin that the office named. A lift is void just if the
  office said so.
- A customer's overages, held ones included, are the lifts that count for them minus their paid
  lifts, or none if that's negative. No lift is an overage until their paid lifts are used up.
- Lifts are doubted and held just as [described above](#ruling-on-doubtful-lifts), with `--decisions`
  or in a worksheet, and otherwise never. So with the option, a lift is only billed if it read its
  bin's tag or the office counted it.

Proved of `bill`:
- Only overages that aren't held are submitted, each for the customer whose bin it counts against.
  No server is called for any other lift.
- With `--customer`, nobody else is charged, and no server is called for anyone else's lift.
- A run with `--decisions` calls no server until it has saved needs-decisions.txt to disk. A run
  without the option calls none unless it has looked for that file and found none.
- No server is called until each of the run's voids has been saved to disk, along with all that the
  ledger had. If a lift that it had is neither void nor counted, no server is called at all. So such a
  lift is charged for only if it's counted. That the next run reads the file that this one saved, and
  that no other run is refused over voids, are only tested.
- A lift that the ledger has as sent, but whose charge is no longer due, isn't sent again. It's
  `refunded` if it's marked so, and otherwise for `review`. No other lift has those statuses.
- A charge is submitted only after its lift's photo was fetched. Its JSON has that photo, its lift's
  id and time, and its bin's id and customer, all unchanged.
- A charge is submitted only after a look-up has got a 404 that names its lift, and after it has been
  recorded in the ledger. Before that, the ledger had either nothing for the lift, or the same charge
  as unconfirmed.
- Every attempt at a charge has its lift's key, and starts within 15 minutes of the look-up, counting
  any time that the machine slept. The charge counts as not made only if each attempt wasn't sent or
  got a 4xx other than 408, 409 or 499, and as made only on a receipt that names the lift.
- Every overage ends as `billed`, `already_billed` or `refunded`, or with a status that needs
  attention. With `--customer`, the report shows that only for the lifts that it lists.

Proved of the report and the exit code:
- With `--customer`, a name that isn't on the schedule stops the run, and the report has just
  [that customer's lifts](#one-customer-at-a-time), in order. Without it, the report has every lift.
- A run that got started exits with 3 if writing its report failed, and otherwise with 1 if a listed
  lift needs attention, or 0. A worksheet that was written exits with 0. A run that stops at its
  files, customer, URLs, tokens or ledger folder exits with 2, and has sent nothing.

**No lift is billed twice** is proved of the real billing code, run against a model of the ledger
and the billing server (src/retries.stet). That covers any number of runs, with schedules and
decisions that change, lost answers, late or repeated charges, forgotten keys, failed writes, kills,
power cuts and a ledger that's lost or replaced.

The model also proves that **`bill`'s statuses are true,** as long as every run uses the same ledger,
nothing else changes it, and its disk keeps what has been synced. A lift that it reports as `billed`
or `already_billed` has been billed once, though it may since have been refunded. One that it reports
as `paid`, `flagged`, `void`, `held` or `not_billed` hasn't been billed, and has no charge on its way.
**A preview or a worksheet doesn't say what has been billed,** since neither reads the ledger: after a
correction, it can show a billed lift as `paid` or `void`.

The model assumes that:
- A lift keeps its id, and only `binlift` charges for it. Under a second id, it's another lift.
- There's one run at a time. The ledger's lock sees to that, but not between two ledgers, and perhaps
  not between machines on a network share. That runs which overlap bill no lift twice is only tested.
- The billing server does as [The servers](#the-servers) says, and a look-up sees every charge that it
  has ever made.
- An attempt at a charge arrives within 45 minutes of its start, or never, and nobody sets the clock
  back. A machine that falls asleep after an attempt has started, but before it has left, breaks this.

Only tested:
- **Input:** reading the command line and the files, trimming NAME, and that good input is accepted.
- **Output:** that a lift's verdict is shown as the right status, which statuses need attention, the
  report's text, the count of lifts that `--customer` leaves out, the worksheet's rows, and that a
  worksheet can be passed back.
- **The servers:** that an overage does get billed when they work, each request's server and path (so
  that a photo or a look-up is for the right lift), the names of a charge's fields, that a compressed
  image is no photo, and the time limits. `--rate` and `--patience` are proved to reach the code that
  uses them, and obeying them is only tested.
- **The ledger:** its file names, contents and lock, and that a run which exits with 2 leaves it
  unchanged. If saving needs-decisions.txt or voids.txt fails, it's proved that nothing is sent, but
  that run's statuses, and which lifts it lists, are only tested.

The whole program is tested against simulated servers with the faults above and two runs at once,
and by killing it during a day of 100,000 bins.
It hasn't been run against a real photo or billing server.
