# Notes

## Rules that must always hold
1. A lift counts against at most one bin: the nearest that qualifies, and the lower id in a tie.
2. A lift never counts against a bin that is beyond the tolerance, or whose tag isn't the one read.
3. A customer's overages are their matched lifts minus their paid lifts, and never fewer than none.
4. Nobody is charged for a lift until its photo has been fetched, and the charge carries that photo.
5. No lift is billed twice, however often the run is retried, wherever it was cut off, and whatever
   has happened to the ledger.
6. No overage is dropped in silence: it's billed, or the run says that it wasn't and why.
7. A run never counts lifts that are 24 hours or more apart against one schedule.
8. Nobody is charged because their name was typed in two cases.
9. A charge carries its lift's own customer, bin and time unchanged, and a photo that isn't still
   packed for transfer. The customer is named exactly as in the schedule, once trimmed.

## Other rules
- An off-route lift is flagged and isn't billed. To bill it, list its bin with 0 paid lifts.
- A tag that was read beats a nearer bin: the lift can only match the bin with that tag, which still
  has to be within the tolerance.
- The tolerance is a distance in centimetres, so a lift is in range if dx² + dy² ≤ tolerance².
- The two servers are as README.md describes them.
- When a billed day is corrected, its new overages are billed, and its old charges come up for
  review. So a customer can have more charges than overages, until the office refunds them.
- A customer's paid lifts are the sum over all of their bins, so a skipped bin covers an extra lift
  of another.
- Case is Unicode's, in which ß is ss, so "Weiß" and "Weiss" can't be on one schedule. The Turkish
  pairs ı/I and i/İ count as case too, but "Kır" and "Kir" are two customers.
- A customer's earliest lifts are the paid ones, and the rest are overages. Lifts at the same time
  go by id. The report is in that order too.
- A lift with no tag can match any bin, whether or not that bin has a tag.
- Spaces around a cell are ignored, and so is the case of a tag.
- A time is read to the microsecond, and is sent and shown in UTC.
- An event that was uploaded twice counts once. Two different events with one id, a repeated bin id,
  a tag on two bins or any bad row stop the run before it sends anything.
- A lift that was sent is never billed to anyone else, and nothing is ever refunded. If its customer,
  bin, time or verdict has changed, each run that has the lift in its uploads reports it for review,
  even once it's been corrected by hand, and still bills the other lifts.
- A charge that the billing server refused the first time leaves no trace, so it can be billed to
  another customer once the schedule is corrected. That takes a 4xx other than 409, or no connection,
  at every attempt. Any 5xx leaves the charge unconfirmed, even one that asks for a wait.
- If a run is held up for 15 minutes in the middle of an overage, as when the machine sleeps, it
  leaves that overage for the next run.
- In the report, a cell that a spreadsheet would run as a formula gets a `'` in front.
- Lift ids that differ only in case are different lifts. If the ledger's disk ignores case, whichever
  has no entry of its own is `ledger_failed`, and isn't billed.
- A second run on the same ledger is refused while the first is going.
- `--rate` counts within one run, so a run that starts as another ends can double it for a second.
- For `--patience`, a failure is a call that ends with no whole answer, a 429 or a 5xx, or a charge
  or look-up that's left in doubt. A missing or compressed photo isn't one, nor is a refused charge,
  and only a billed charge starts the count again. To get past lifts that fail in every run, raise
  `--patience`.
