# Reviews

## 2027-01-07, of 0df6b6e
I ran the built program against stand-in servers on real sockets, and tried:
- **Files:** empty, cut short, swapped and repeated ones, other encodings, odd names, ids and times,
  and the largest ids and positions.
- **Rules:** 300 random days full of ties, each corrected and billed again with and without
  `--customer`, through its worksheet. All 1,800 bills agreed with a separate model.
- **Servers:** every 4xx for a charge, 5xx, redirects, stalls, lost answers, cut and packed images,
  `Retry-After`, and `--rate` with retries.
- **The ledger:** a kill during a charge, a second run through a link, a folder moved during a run,
  and damaged or lost entries. Nothing was billed twice, and nothing was billed without its photo.
- **Size:** a million bins and lifts over a town took 5 s, and 9,000 charges 29 s. 100,000 bins took
  30 to 75 s if all were on one north-south line or within the tolerance, which no real route has.

### Bugs
Rows are shown without their headers. Unless it says otherwise, an example has the bin
`1,ann,A,0,0,0` and the lift `L1,2027-01-07T06:00:00Z,0,0,A`.

1. **With `--decisions` given twice, the first file is ignored, and its void lifts are billed.**
   - Input: also the bin `2,bob,B,9000,0,0` and the lift `L2,2027-01-07T06:05:00Z,9000,0,B`. ann.csv
     has `L1,void,,` and bob.csv has `L2,void,,`, as if each came from that customer's worksheet. Run
     `bill schedule.csv lifts.csv --ledger ledger --decisions ann.csv --decisions bob.csv`.
   - Right: no charge, whether it refuses the run or reads both files. Rule 10 in NOTES.md says that
     a void lift is never charged for, and the run was given that decision.
   - Seen: ann is charged for L1, with no warning and exit code 0. The first file needn't even exist.
     Likewise, `--customer ann --customer bob` bills only bob, and exits with 0.
2. **A charge that's turned away with 408 or 499 stays in the ledger, so the right customer is never
   billed.**
   - Input: the billing server answers the charge with 408, and bills nothing. Then correct the bin's
     customer to bob, and run `bill` again with the server working.
   - Right: `not_billed`, and then `billed` to bob. README.md says that a 4xx other than 409 means
     nothing was billed, and NOTES.md that such a charge leaves no trace.
   - Seen: `unconfirmed`, and then `review`, "may have been billed to ann". Nobody is charged. The
     other 4xx behave as described.
3. **The case of a tag is ignored only for the letters A to Z.**
   - Input: the bin's tag is `TÖ-17`, and the lift's is `tö-17`.
   - Right: an overage for ann, since NOTES.md says that the case of a tag is ignored.
   - Seen: `flagged`, "the tag isn't on the schedule". Hexadecimal tags aren't affected.

### For the owner to decide
I saw each of these. They follow the written rules or no rule covers them, but they can hurt. The
first four aren't warned of in README.md.
- **Taking a settled account off the day's schedule can charge a neighbour.** README.md only says to
  settle it first. The bins are `1,ann,A,0,0,1` and `2,bob,B,300,0,1`, and the lifts are ann's with
  no tag, bob's, and ann's again. Run `bill --customer ann`, delete her bin, and run `bill` for the
  rest. Bob is charged for his one paid lift, and ann's right charge is for `review`, to be refunded.
  Should a bin stay on the schedule of any day on which it was lifted?
- **A file that's cut short in its last cell is billed as it stands,** with exit code 0. A
  `paid_lifts` of 12 cut to 1 got a paid lift billed. A lift that lost its tag was billed to a nearer
  neighbour, without `--decisions`. Should a last row with no line ending be refused, or warned of?
- **A refunded lift that's still owed by the same customer isn't paid for,** and the run exits with
  0. If it's counted against another of their bins, it goes from `review` to `refunded`. README.md
  only says to raise a charge by hand for a wrong customer. If the lift is put back as it was billed,
  it's `already_billed`, in spite of the refund and its mark.
- **The office's own columns are lost** when the next worksheet replaces the decisions, such as a
  remark on why a lift was voided.
- **A worksheet that's printed without `--decisions` and saved over the day's file loses its voids,**
  and the next `bill` charges for them. README.md warns of it, but each phone call is now a chance.
- **A damaged ledger entry can hide a customer's wrong charge** (NOTES.md's second question). With L1
  billed to ann and now bob's, `bill --customer ann` lists nothing and exits with 0. Deleting the
  entry, as README.md advises, makes it bob's `already_billed`, and ann's charge is never reviewed.
  With a lost ledger, a billed lift that's then voided is just `void`.
- **A `yes` under `refunded` is taken on trust, even before there's a charge.** The lift is billed,
  and once it's voided it's `refunded` with exit code 0, without ever being for `review`.
- **These get a paid lift billed without a warning:** the next day's upload, if it's within 24 hours;
  "Cole Sons" typed once with a no-break space, which looks the same; and a second shake just over 30
  seconds after the first.
- **Everything goes by a lift's id.** One event under two ids is billed twice, without `--decisions`.
  A billed id that's used again the next day isn't billed, and puts the first, right charge up for
  `review`.
- **One lift dated 1970 stops the whole day,** even if it's void, until the upload is edited.
- **Five lifts in a row whose photos always get a 500 block every later overage,** in each run, until
  `--patience` is raised.
