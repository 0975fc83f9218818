# Notes

## Open questions about the spec
- **Who pays for a bin that isn't on the route?** The spec says that haulers charge for one, but it
  counts overages from matched lifts, and an unmatched lift names no customer. So such a lift is
  flagged and not billed. To bill it, list the bin in the schedule with 0 paid lifts.
- **Does a tag beat a nearer bin?** The spec doesn't say what a tag does in a match. Here a lift that
  read a tag can only match the bin with that tag, and still has to be within the tolerance.
  Otherwise a drifting position would bill a neighbour for a bin that is known not to be theirs.
- **Is the tolerance a distance or a squared distance?** Here it's a distance in centimetres, and a
  lift is in range if dx² + dy² ≤ tolerance².
- **What do the two servers' APIs look like?** The spec gives none, so README.md defines them. Check
  them against the real servers, above all that the billing server honours `Idempotency-Key`.

## Rules that must always hold
1. A lift counts against at most one bin: the nearest that qualifies, and the lower id in a tie.
2. A lift never counts against a bin that is beyond the tolerance, or whose tag isn't the one read.
3. A customer's overages are their matched lifts minus their paid lifts, and never fewer than none.
4. Nobody is charged for a lift until its photo has been fetched, and the charge carries that photo.
5. No lift is billed twice, however often the run is retried and wherever it was cut off.
6. No overage is dropped in silence: it's billed, or the run says that it wasn't and why.
