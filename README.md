# Bin Lift Reconciler
`binlift` is for a waste hauler's office. It matches the trucks' lifts against the day's scheduled
bins, flags those that match none, and bills each overage, which is a lift beyond those that the
customer has paid for. Every charge has the lift's photo attached, and running it again bills no lift
twice. Read [Limits](#limits) before you bill real customers.

## The daily routine
To follow along, build the program and work in a copy of the example. The ledger is a folder in which
`binlift` records what it has sent.

    $ stet release -o out/binlift
    $ PATH="$PWD/out:$PATH"
    $ cp -r example trial && cd trial && mkdir ledger

Give each command the day's schedule, and then all of that day's uploads from the trucks.

1. **Print the worksheet,** which lists the lifts that the office should rule on.

       $ binlift worksheet schedule.csv lifts.csv > decisions.csv
       binlift: 5 lifts, 2 paid, 1 flagged, 1 overage, 1 held
       $ cat decisions.csv
       lift_id,decision,bin_id,refunded,status,detail,time,tag,customer,distance_cm
       T7-103,,1,,held,no tag,2027-01-07T06:02:00.000Z,,bakery,200
       T7-104,,3,,flagged,no tag was read and no bin is near,2027-01-07T06:20:00.000Z,,garage,5000

2. **Fill it in** with a spreadsheet, and save it as CSV with commas. Under `decision`, put `count` to
   count a lift against its `bin_id`, or `void` to count it for nobody. Here `sed` does the typing.

       $ sed -i.bak 's/^T7-103,/&count/; s/^T7-104,/&void/' decisions.csv

3. **Preview the result.** Like the worksheet, this calls no server. If an overage is wrong, add a row
   to the decisions that voids it.

       $ binlift preview schedule.csv lifts.csv --decisions decisions.csv
       lift_id,bin_id,customer,status,detail
       T7-101,1,bakery,paid,
       T7-102,2,florist,paid,
       T7-103,1,bakery,overage,
       T7-104,,,void,
       T7-105,3,garage,overage,
       binlift: 5 lifts, 2 paid, 1 void, 2 overage

4. **Bill the overages.** Here `python3 servers.py` runs the command against stand-ins for the photo
   and billing servers. Leave it out once you've [set up the real ones](#setting-up).

       $ python3 servers.py binlift bill schedule.csv lifts.csv --decisions decisions.csv --ledger ledger
       lift_id,bin_id,customer,status,detail
       T7-101,1,bakery,paid,
       T7-102,2,florist,paid,
       T7-103,1,bakery,billed,
       T7-104,,,void,
       T7-105,3,garage,billed,
       binlift: 5 lifts, 2 paid, 1 void, 2 billed

5. **If it exits with 1,** [the report](#the-report) says which lifts need attention. If some are still
   held, or an upload comes late, print a worksheet that carries your decisions over, and go back to
   step 2. Print it to another file, since `>` would empty the old one first.

       $ binlift worksheet schedule.csv lifts.csv --decisions decisions.csv > next.csv && mv next.csv decisions.csv
       binlift: 5 lifts, 2 paid, 1 void, 2 overage

Keep each day's decisions, as well as the ledger.

## Setting up
Ship the whole of out/. Set `PHOTO_URL` and `BILLING_URL`, which need https unless they're on the same
machine, and their bearer tokens `PHOTO_TOKEN` and `BILLING_TOKEN`. Make an empty folder for the real
ledger once, and use it for every `bill`.

| Option | Default | Meaning |
|-|-|-|
| `--tolerance CM` | 500 | A lift may be this far from its bin |
| `--decisions FILE` | | Apply the office's decisions, and hold the overages that are left in doubt |
| `--customer NAME` | | List and bill just this customer's lifts |
| `--ledger FOLDER` | | `bill` keeps its records here |
| `--rate N` | 10 | `bill` sends the billing server at most N requests a second, retries included. An overage takes two |
| `--patience N` | 5 | `bill` stops calling once a server has failed for N overages since the last billed charge. They needn't be in a row |

An option that's given twice stops the run, even with the same value. An upload may be named twice.

## The input files
Each file is CSV with a header, as in example/. Its columns may be in any order. Other columns aren't
read and may share a heading, but one that's read can't be there twice.
- **The schedule** has `bin_id` (a whole number), `customer`, `tag`, `x_cm`, `y_cm` and `paid_lifts`.
- **An upload** has `lift_id`, `time` (RFC 3339), `x_cm`, `y_cm` and `tag`. An id is 1 to 200 letters,
  digits, `-` or `_`, and has to be unique across all trucks and days.
- **The decisions** have `lift_id`, `decision` (`count`, `void` or blank), `bin_id` and `refunded` (`yes`
  or blank). Those words may be in any case. Only a `count` reads `bin_id`, which has to be in digits
  and on the schedule. Any other word, or a lift that's listed twice or isn't in the uploads, stops
  the run.

Positions are whole centimetres on a flat grid such as UTM, up to a billion either way. A tag may be
blank. Two tags are one if they're the same in Unicode's capitals, but accents still count.

A schedule is refused if it has two names that, once trimmed, differ only in case, or in whether an
accented letter is one character or two. Uploads are refused if any two lifts, even flagged or void
ones, are 24 hours or more apart, and the message names the first and last. A shift may cross midnight.

## How lifts are counted
A lift matches the nearest bin within the tolerance, and the lower id wins a tie. If it read a tag,
only the bin with that tag will do. A `count` sets those rules aside. A customer's paid lifts are added
up over all of their bins, their earliest lifts use those up, and the rest are overages.

With `--decisions`, and in any worksheet, a matched lift that has no decision is doubtful if it read no
tag (`no tag`), or else came at most 30 seconds after its bin's previous lift (`repeat`). An overage is
`held` if it's doubtful, or if it would be paid with the doubtful lifts left out (`earlier doubt`). No
server is called for a held or void lift, and the other overages are still billed.

The worksheet lists each lift that's flagged, held, decided or marked refunded, and each doubtful lift
of a customer with a held one. It shows the lift's own bin, or else the one with its tag, or else the
nearest at any distance.

The ledger protects the decisions in two ways, and saves both before any server is called.
- Once a `bill` has started with `--decisions`, its ledger refuses every `bill` without the option, for
  any day. The file needs-decisions.txt records that.
- The file voids.txt has every void that a `bill` has had, whoever's it is. A lift that was ever void
  needs its `void` or `count` row in every later `bill` that has it. Otherwise the run stops, and names
  each such lift. Add those rows to the decisions that were refused, and don't go back to an older
  file, since a refused run's own voids aren't remembered.

## The report
The report goes to standard output, and its summary to standard error.

| Status | Meaning |
|-|-|
| `paid` | The lift is one that the customer has paid for |
| `flagged` | It matches no bin, and isn't billed |
| `void` | The office has ruled that it counts for nobody |
| `overage` | In a preview or a worksheet, it's beyond the paid lifts |
| `billed`, `already_billed` | It was billed by this run, or by an earlier one |
| `refunded` | It would be for `review`, but the office has marked it refunded |
| `held` | It's an overage that's in doubt, and isn't billed until the office decides |
| `not_billed` | It's an overage that hasn't been billed. Run again |
| `unconfirmed` | It may have been billed. Run again to find out and finish |
| `review` | It was sent earlier, and the input no longer supports that charge. The office has to [refund it](#correcting-a-billed-day) |
| `ledger_failed` | Its ledger entry couldn't be read or written. Mend that, or delete a damaged entry, and run again |

The exit code is 1 if any listed lift has one of the last five statuses, 2 if the run couldn't start, 3
if the report couldn't be written, and otherwise 0. A run that exits with 2 has sent nothing, and leaves
the ledger unchanged. `worksheet` exits with 0 even if lifts are held.

## One customer at a time
When a customer phones or closes their account, add `--customer NAME` to any step. Still name all of
the day's uploads. Each lift gets the same verdict as without the option, and bad input is refused
whoever it concerns. NAME is trimmed, and has to be spelled exactly as in the schedule.

    $ binlift preview schedule.csv lifts.csv --decisions decisions.csv --customer bakery
    lift_id,bin_id,customer,status,detail
    T7-101,1,bakery,paid,
    T7-103,1,bakery,overage,
    binlift: 2 lifts, 1 paid, 1 overage

- **The report** lists the lifts that show that customer, void ones included. The summary and the exit
  code go by those.
- **`bill`** bills only their overages, and a later run without the option bills the rest. It also
  lists a lift that was sent as their charge and is now `review` or `refunded`, whoever it shows now.
  If lifts that aren't listed need attention, a line on standard error counts them.
- **The worksheet** has only their lifts to decide, and a flagged lift is theirs if its suggested bin
  is. It also carries over everyone's decisions and refunded marks, so that it can replace the day's
  file. Leave those rows in, and if the day already has decisions, print it as in step 5.

## Correcting a billed day
Correct the files or the decisions, and run `bill` again. Any new overages are billed, and each old
charge that the input no longer supports comes up for `review`, as when its lift is now held, void or
counted against another bin. That lift is never sent again, even for another customer. If a held
lift's charge was right, settle the doubt with `count`, and it's `already_billed` again.

The office has to refund the others on the billing server, since `binlift` never does. Then put `yes`
under `refunded`, adding a row if the lift has none. That turns `review` into `refunded`, and changes no
other status. If the detail says `may have been billed`, first check that it was. If it wasn't, the
same `yes` clears it. Any charge that's still due for a refunded lift has to be raised by hand, even
for the same customer.

## The servers
| Server | Request | Answer |
|-|-|-|
| Photo | `GET /lifts/ID/frame` | 200 with an `image/…` of up to 64 MiB, chunked or with its length |
| Billing | `POST /charges`, with `Idempotency-Key: overage-ID` | 2xx with `{"lift_id": "ID"}`, or a 4xx other than 408, 409 or 499 if nothing was billed |
| Billing | `GET /charges/ID` | 200 with `{"lift_id": "ID"}`, or 404 with the same if the lift hasn't been billed |

A charge is JSON with `lift_id`, `customer`, `bin_id`, `time`, `photo_type` and `photo` (base64). The
billing server sets the price. It has to bill once for each key, and remember a key for at least an
hour. Each lift is looked up before it's charged for. A call is tried up to three times, for 30
seconds each. A charge that gets 408 or 499 stays `unconfirmed`, since a gateway may have passed it on.

## Limits
### The input
- A missing upload goes unnoticed, and can hide overages. So does another day's that fits within 24
  hours, which can get paid lifts billed.
- A file that's cut short in its last cell is taken as it stands.
- A bin has to stay on the schedule of any day on which it was lifted, even if its account has closed,
  or its lifts can go to a neighbour.
- Names that differ in any way but those above, such as "Cafe" and "Café", are two customers, who don't
  share paid lifts.
- A rerun needs the same `--tolerance`, since the ledger doesn't remember it.
- Taking a billed lift out of the uploads neither undoes its charge nor reports it.

### The decisions
- A false overage can escape doubt, and then only the preview lists it. That happens if the schedule
  is wrong, or if a second shake reads the tag and comes more than 30 seconds later.
- `void` counts only under `decision`, and a `yes` under `refunded` is taken on trust.
- A worksheet drops the office's own columns.
- A spreadsheet may rewrite ids that look like numbers, unless you import those columns as text.
- A lift whose row is gone is undecided again. If it was void, the ledger notices only if a `bill` got
  as far as saving that void, with a release that keeps voids.txt. It doesn't notice an older `count`
  that's saved over a void.
- If the very first `bill` with `--decisions` is refused, or is cut off before it has saved
  needs-decisions.txt, the ledger doesn't ask for the option yet.

### The ledger
- A ledger belongs to one billing server, so a trial needs its own.
- Previews and worksheets don't read the ledger. After a correction they can show a billed lift as
  `paid` or `void`. They take a lift whose void was lost as undecided, and a worksheet may not list it.
- With `--customer`, a `ledger_failed` lift that isn't listed may hide a charge to that customer. A run
  without the option lists it.
- A lost ledger, an older backup or a deleted entry gets nothing billed twice. If the billing server has
  a charge that the ledger lacks, the lift is `already_billed`, and the detail says so.
- But a lift that has lost its entry never comes up for `review`, and may have been billed though it's
  reported as `paid`, `flagged`, `void`, `held` or `not_billed`. If you correct such a day, check its
  charges by hand. A ledger that has lost its two other files no longer protects the decisions.
- If voids.txt is damaged, every `bill` stops. Restore it from a backup, or delete it. A void that it
  then lacks is forgotten until a `bill` has it again.

### The servers' answers
- Anything that's labelled as an image is taken as the photo. But one with any `Content-Encoding` other
  than `identity` counts as no photo, and no charge is sent for its lift.
- The billing server has to name the lift in a 404, since a gateway can answer 404 too. Any other 404
  is a failed look-up, so a server whose 404s don't name the lift gets nothing billed.
- The billing server's answers have to be short, and over https they have to have a length or be
  chunked. A receipt that repeats a 13 MiB photo leaves its lift `unconfirmed`.

## What's proved, and what's only tested
A rule that's proved holds for every input, and `stet prove` checks it. A rule that's only tested has
been tried on examples and generated inputs, by `stet test --scripts`.

These are proved of the verdicts, for the options, bins, lifts and decisions as they were read:
- Each uploaded lift gets exactly one verdict, however often it was uploaded. They're taken earliest
  first, and by id in a tie. Two different events with one id stop the run.
- Lifts that are 24 hours or more apart are never counted against one schedule, and that check
  refuses no others. The wording of its message is only tested.
- No schedule is used that has two names which Unicode's default rules make the same but for case, or
  for how an accent is typed. That takes the library's `unicode.name_key` on trust. The Turkish ı and
  İ, and that other names are accepted, are only tested.
- A lift matches the nearest bin that's within `--tolerance` and has its tag, if it read one, with
  the lower id winning a tie. It's flagged only if there's no such bin. That goes for every command,
  except that a counted lift has the scheduled bin that the office named. A lift is void just if the
  office said so.
- A customer's overages, held ones included, are the lifts that count for them minus their paid
  lifts, or none if that's negative. No lift is an overage until their paid lifts are used up.
- Lifts are doubted and held just as [described above](#how-lifts-are-counted), with `--decisions`
  or in a worksheet, and otherwise never. So with the option, a lift is only billed if it read its
  bin's tag or the office counted it.

These are proved of `bill`:
- Only overages that aren't held are submitted, each for the customer whose bin it counts against.
  No server is called for any other lift.
- With `--customer`, nobody else is charged, and no server is called for anyone else's lift.
- A run with `--decisions` calls no server until it has saved needs-decisions.txt to disk. A run
  without the option calls none unless it has looked for that file and found none.
- No server is called until each of the run's voids has been saved to disk, along with all that the
  ledger had. If a lift that it had is neither void nor counted, no server is called at all. So such a
  lift is charged for only if it's counted. That the next run reads the file that this one saved, and
  that no other run is refused over voids, are only tested.
- A lift that the ledger has as sent, but whose charge is no longer due, isn't sent again. It's
  `refunded` if it's marked so, and otherwise for `review`. No other lift has those statuses.
- A charge is submitted only after its lift's photo was fetched. Its JSON has that photo, its lift's
  id and time, and its bin's id and customer, all unchanged.
- A charge is submitted only after a look-up has got a 404 that names its lift, and after it has been
  recorded in the ledger. Before that, the ledger had either nothing for the lift, or the same charge
  as unconfirmed.
- Every attempt at a charge has its lift's key, and starts within 15 minutes of the look-up, counting
  any time that the machine slept. The charge counts as not made only if each attempt wasn't sent or
  got a 4xx other than 408, 409 or 499, and as made only on a receipt that names the lift.
- Every overage ends as `billed`, `already_billed` or `refunded`, or with a status that needs
  attention. With `--customer`, the report shows that only for the lifts that it lists.

These are proved of the report and the exit code:
- With `--customer`, a name that isn't on the schedule stops the run, and the report has just
  [that customer's lifts](#one-customer-at-a-time), in order. Without it, the report has every lift.
- A run that got started exits with 3 if writing its report failed, and otherwise with 1 if a listed
  lift needs attention, or 0. A worksheet that was written exits with 0. A run that stops at its
  files, customer, URLs, tokens or ledger folder exits with 2, and has sent nothing.

It's proved that **no lift is billed twice,** by running the real billing code against a model of the
ledger and the billing server (src/retries.stet). That covers any number of runs, with schedules and
decisions that change, lost answers, late or repeated charges, forgotten keys, failed writes, kills,
power cuts and a ledger that's lost or replaced.

The model also proves that **`bill`'s statuses are true,** as long as every run uses the same ledger,
nothing else changes it, and its disk keeps what has been synced. A lift that it reports as `billed`
or `already_billed` has been billed once, though it may since have been refunded. One that it reports
as `paid`, `flagged`, `void`, `held` or `not_billed` hasn't been billed, and has no charge on its way.

The model assumes that:
- A lift keeps its id, and only `binlift` charges for it. Under a second id, it's another lift.
- There's one run at a time. The ledger's lock sees to that, but not between two ledgers, and perhaps
  not between machines on a network share. That runs which overlap bill no lift twice is only tested.
- The billing server does as [The servers](#the-servers) says, and a look-up sees every charge that it
  has ever made.
- An attempt at a charge arrives within 45 minutes of its start, or never, and nobody sets the clock
  back. A machine that falls asleep after an attempt has started, but before it has left, breaks this.

These are only tested:
- **Input:** reading the command line and the files, trimming NAME, and that good input is accepted.
- **Output:** that a lift's verdict is shown as the right status, which statuses need attention, the
  report's text, the count of lifts that `--customer` leaves out, the worksheet's rows, and that a
  worksheet can be passed back.
- **The servers:** that an overage does get billed when they work, each request's server and path (so
  that a photo or a look-up is for the right lift), the names of a charge's fields, that a compressed
  image is no photo, and the time limits. `--rate` and `--patience` are proved to reach the code that
  uses them, and obeying them is only tested.
- **The ledger:** its file names, contents and lock, and that a run which exits with 2 leaves it
  unchanged. If saving needs-decisions.txt or voids.txt fails, it's proved that nothing is sent, but
  that run's statuses, and which lifts it lists, are only tested.

The whole program is tested against simulated servers with the faults above and two runs at once,
and by killing it during a day of 100,000 bins.
It hasn't been run against a real photo or billing server.
