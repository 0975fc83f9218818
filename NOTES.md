# Notes

## Rules that must always hold
1. A lift counts against at most one bin: the one that a `count` decision names, or else the nearest
   that qualifies, and the lower id in a tie. A void lift counts against none.
2. Without a `count` decision, a lift never counts against a bin that is beyond the tolerance, or
   whose tag isn't the one read.
3. A customer's overages, held ones included, are the lifts that count for them minus their paid
   lifts, and never fewer than none.
4. Nobody is charged for a lift until its photo has been fetched, and the charge carries that photo.
5. No lift is billed twice, however often the run is retried, wherever it was cut off, whatever
   the office has decided, and whatever has happened to the ledger.
6. No overage is dropped in silence: it's billed, or the run says that it wasn't and why. Those
   that `--customer` leaves out of a `bill` are counted on standard error.
7. A run never counts lifts that are 24 hours or more apart against one schedule.
8. Nobody is charged because their name was typed in two cases.
9. A charge carries its lift's own customer, bin and time unchanged, and a photo that isn't still
   packed for transfer. The customer is named exactly as in the schedule, once trimmed.
10. No charge is sent for a held or void lift, even if the run is cut off and then rerun without
    `--decisions`.
11. A run that exits with 2 has sent nothing, and leaves the ledger unchanged.
12. With `--customer`, nobody else is charged, and no server is called for any other lift.
13. A worksheet has every decision and refunded mark that it was given, whoever it's for.
14. Once `bill` has had a lift as void, no run on that ledger charges for it unless that run's
    decisions count it. A `bill` has had its voids once it has saved them, which a refused one
    doesn't (rule 11).
15. A charge is sent only after a look-up has named its lift as not billed.

## Other rules
- An off-route lift is flagged and isn't billed. To bill it, list its bin with 0 paid lifts, or
  count it against a scheduled bin.
- A tag that was read beats a nearer bin: the lift can only match the bin with that tag, which still
  has to be within the tolerance.
- The tolerance is a distance in centimetres, so a lift is in range if dx² + dy² ≤ tolerance².
- The two servers are as README.md describes them.
- When a billed day is corrected, its new overages are billed, and its old charges come up for
  review. So a customer can have more charges than overages, until the office refunds them.
- A customer's paid lifts are the sum over all of their bins, so a skipped bin covers an extra lift
  of another.
- A name's case is Unicode's, in which ß is ss, so "Weiß" and "Weiss" can't be on one schedule. The
  Turkish pairs ı/I and i/İ count as case too, but "Kır" and "Kir" are two customers.
- A customer's earliest lifts are the paid ones, and the rest are overages. Lifts at the same time
  go by id. The report is in that order too.
- A lift with no tag can match any bin, whether or not that bin has a tag.
- Spaces around a cell are ignored.
- In a tag, ß is SS, and both ı and i are I. An accent that's typed as a character of its own makes
  another tag, though it looks the same.
- A time is read to the microsecond, and is sent and shown in UTC.
- An event that was uploaded twice counts once. Two different events with one id, a repeated bin id,
  a tag on two bins or any bad row stop the run before it sends anything.
- A lift that was sent is never billed to anyone else, and nothing is ever refunded. If its customer,
  bin, time or verdict has changed, each run that has the lift in its uploads reports it for review
  until it's marked `refunded`, and still bills the other lifts. With `--customer`, that goes for the
  customer that it shows and the one that it was sent for, as the name was spelled then.
- Once such a lift is refunded, any charge that's due for it is the office's to raise by hand.
- A charge that the billing server refused the first time leaves no trace, so it can be billed to
  another customer once the schedule is corrected. That takes no connection, or a 4xx other than 408,
  409 or 499, at every attempt. Any 5xx leaves the charge unconfirmed, even one that asks for a wait.
- If a run is held up for 15 minutes in the middle of an overage, as when the machine sleeps, it
  leaves that overage for the next run.
- In the report and the worksheet, a cell that a spreadsheet would run as a formula gets a `'` in
  front. The decisions are read without it. An id that looks like a number gets none, and the office
  imports it as text.
- `--customer` changes no lift's verdict, since the whole day is still reconciled. A blank NAME is
  refused like any other that isn't on the schedule, once the files have been accepted.
- With `--customer`, the summary counts the report's lifts, and a worksheet's is that of the preview.
  So it leaves out the flagged lifts, which show no customer.
- A bin's previous lift is the last one before it that the report shows with that bin. So a counted
  lift is its new bin's, a void one is still its matched bin's, and a flagged one is no bin's.
- A counted lift is never doubtful, but is held if it has an `earlier doubt`.
- A void lift still counts toward the 24 hours.
- A row of the decisions with no lift, decision or mark is skipped. Any other row has to name a lift
  in the uploads, even if it's undecided. Its other columns needn't be UTF-8.
- In the worksheet, a time has six decimals if it isn't a whole number of milliseconds.
- Lift ids that differ only in case are different lifts. If the ledger's disk ignores case, whichever
  has no entry of its own is `ledger_failed`, and isn't billed.
- A second run on the same ledger is refused while the first is going.
- `bill` has started once its files, URLs and tokens are accepted and it has the ledger. With
  `--decisions`, it then marks the ledger, even if it has nothing to bill. The mark covers every day
  and every customer.
- The run's voids are saved after that mark. If either can't be saved, nothing is sent. The exit code
  is 2 if the mark isn't there, and otherwise every lift is `ledger_failed`. A failing disk may keep
  the save's hidden scratch file, which no run reads.
- A `bill` that's refused for lack of `--decisions` also names its lifts that were void.
- `--rate` counts within one run, so a run that starts as another ends can double it for a second.
- For `--patience`, a failure is a call that ends with no whole answer, a 429 or a 5xx, or a charge
  or look-up that's left in doubt. A missing or compressed photo isn't one, nor is a refused charge,
  and only a billed charge starts the count again. To get past lifts that fail in every run, raise
  `--patience`.
