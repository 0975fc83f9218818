# Notes

## Rules that must always hold
1. A lift counts against at most one bin, and a void lift against none. Unless a `count` names the
   bin, it's the nearest that's within the tolerance and has any tag that was read, and the lower id
   in a tie.
2. A customer's overages, held ones included, are the lifts that count for them minus their paid
   lifts, and never fewer than none.
3. A run never counts lifts that are 24 hours or more apart against one schedule.
4. Nobody is charged because their name was typed in two cases.
5. Nobody is charged for a lift until its photo has been fetched. The charge carries that photo, not
   still packed for transfer, and its lift's own customer, bin and time unchanged. The customer is
   named exactly as in the schedule, once trimmed.
6. No lift is billed twice, however often the run is retried, wherever it was cut off, whatever the
   office has decided, and whatever has happened to the ledger. So a charge is sent only after a
   look-up has named its lift as not billed.
7. No charge is sent for a held or void lift, even if the run is cut off and then rerun without
   `--decisions`. Once a `bill` has saved a lift as void, no run on that ledger charges for it unless
   that run's decisions count it.
8. No overage is dropped in silence: it's billed, or the run says that it wasn't and why. Those that
   `--customer` leaves out of a `bill` are counted on standard error.
9. With `--customer`, nobody else is charged, and no server is called for any other lift.
10. A worksheet has every decision and refunded mark that it was given, whoever it's for.
11. A run that exits with 2 has sent nothing, and leaves the ledger unchanged.

## Other rules
### Input
- Spaces around a cell are ignored.
- A name's case is Unicode's, in which ß is ss, so "Weiß" and "Weiss" can't be on one schedule. The
  Turkish pairs ı/I and i/İ count as case too, but "Kır" and "Kir" are two customers.
- In a tag, ß is SS, and both ı and i are I. An accent that's typed as a character of its own makes
  another tag, though it looks the same.
- A time is read to the microsecond, and is sent and shown in UTC.
- A repeated bin id, a tag on two bins or any bad row stops the run before it sends anything.
- A row of the decisions with no lift, decision or mark is skipped. Its other columns needn't be UTF-8.
- A blank NAME for `--customer` is refused like any other that isn't on the schedule, once the files
  have been accepted.

### Counting
- A lift is within the tolerance if dx² + dy² ≤ tolerance².
- A lift with no tag can match any bin, whether or not that bin has a tag.
- To bill an off-route lift, list its bin with 0 paid lifts, or count it against a scheduled bin.
- A bin's previous lift is the last one before it that the report shows with that bin. So a counted
  lift is its new bin's, a void one is still its matched bin's, and a flagged one is no bin's.
- A counted lift is never doubtful, but is held if it has an `earlier doubt`.

### Output
- The report lists the lifts earliest first, and by id in a tie.
- In the report and the worksheet, a cell that a spreadsheet would run as a formula gets a `'` in
  front. The decisions are read without it. An id that looks like a number gets none.
- The worksheet shows tags in capitals, and a time with six decimals if it isn't a whole number of
  milliseconds.
- A worksheet's summary is that of the preview. With `--customer`, it leaves out the flagged lifts,
  which show no customer.

### Billing
- A sent lift is for `review` if its customer, bin, time or verdict has changed, in each run that has
  it in its uploads. So a customer can have more charges than overages, until the office refunds them.
- With `--customer`, an old charge is listed for the name that it was sent for, as it was spelled then.
- A charge that the billing server refused the first time leaves no trace, so it can be billed to
  another customer once the schedule is corrected. That takes no connection, or a 4xx other than 408,
  409 or 499, at every attempt. Any 5xx leaves the charge unconfirmed, even one that asks for a wait.
- If a run is held up for 15 minutes in the middle of an overage, as when the machine sleeps, it
  leaves that overage for the next run.
- `--rate` counts within one run, so a run that starts as another ends can double it for a second.
- For `--patience`, a failure is a call that ends with no whole answer, a 429 or a 5xx, or a charge
  or look-up that's left in doubt. A missing or compressed photo isn't one, nor is a refused charge.
  To get past lifts that fail in every run, raise `--patience`.

### The ledger
- A second run on the same ledger is refused while the first is going.
- Lift ids that differ only in case are different lifts. If the ledger's disk ignores case, whichever
  has no entry of its own is `ledger_failed`, and isn't billed.
- `bill` has started once its files, URLs and tokens are accepted and it has the ledger. With
  `--decisions`, it then saves needs-decisions.txt, even if it has nothing to bill, and then its voids.
- If either can't be saved, the exit code is 2 if needs-decisions.txt isn't there, and otherwise every
  lift is `ledger_failed`. A failing disk may keep the save's hidden scratch file, which no run reads.
- A `bill` that's refused for lack of `--decisions` also names its lifts that were void.
