# Reviews

## 2027-01-07, of 0df6b6e
I ran the built program against stand-in servers on real sockets, and tried:
- **Files:** empty, cut short, swapped and repeated ones, other encodings, odd names, ids and times,
  and the largest ids and positions.
- **Rules:** 300 random days full of ties, each corrected and billed again with and without
  `--customer`, through its worksheet. All 1,800 bills agreed with a separate model.
- **Servers:** every 4xx for a charge, 5xx, redirects, stalls, lost answers, cut and packed images,
  `Retry-After`, and `--rate` with retries.
- **The ledger:** a kill during a charge, a second run through a link, a folder moved during a run,
  and damaged or lost entries. Nothing was billed twice, and nothing was billed without its photo.
- **Size:** a million bins and lifts over a town took 5 s, and 9,000 charges 29 s. 100,000 bins took
  30 to 75 s if all were on one north-south line or within the tolerance, which no real route has.

### Bugs
Rows are shown without their headers. Unless it says otherwise, an example has the bin
`1,ann,A,0,0,0` and the lift `L1,2027-01-07T06:00:00Z,0,0,A`.

1. **With `--decisions` given twice, the first file is ignored, and its void lifts are billed.**
   - Input: also the bin `2,bob,B,9000,0,0` and the lift `L2,2027-01-07T06:05:00Z,9000,0,B`. ann.csv
     has `L1,void,,` and bob.csv has `L2,void,,`, as if each came from that customer's worksheet. Run
     `bill schedule.csv lifts.csv --ledger ledger --decisions ann.csv --decisions bob.csv`.
   - Right: no charge, whether it refuses the run or reads both files. Rule 10 in NOTES.md says that
     a void lift is never charged for, and the run was given that decision.
   - Seen: ann is charged for L1, with no warning and exit code 0. The first file needn't even exist.
     Likewise, `--customer ann --customer bob` bills only bob, and exits with 0.
2. **A charge that's turned away with 408 or 499 stays in the ledger, so the right customer is never
   billed.**
   - Input: the billing server answers the charge with 408, and bills nothing. Then correct the bin's
     customer to bob, and run `bill` again with the server working.
   - Right: `not_billed`, and then `billed` to bob. README.md says that a 4xx other than 409 means
     nothing was billed, and NOTES.md that such a charge leaves no trace.
   - Seen: `unconfirmed`, and then `review`, "may have been billed to ann". Nobody is charged. The
     other 4xx behave as described.
3. **The case of a tag is ignored only for the letters A to Z.**
   - Input: the bin's tag is `TÖ-17`, and the lift's is `tö-17`.
   - Right: an overage for ann, since NOTES.md says that the case of a tag is ignored.
   - Seen: `flagged`, "the tag isn't on the schedule". Hexadecimal tags aren't affected.

### For the owner to decide
I saw each of these. They follow the written rules or no rule covers them, but they can hurt. The
first four aren't warned of in README.md.
- **Taking a settled account off the day's schedule can charge a neighbour.** README.md only says to
  settle it first. The bins are `1,ann,A,0,0,1` and `2,bob,B,300,0,1`, and the lifts are ann's with
  no tag, bob's, and ann's again. Run `bill --customer ann`, delete her bin, and run `bill` for the
  rest. Bob is charged for his one paid lift, and ann's right charge is for `review`, to be refunded.
  Should a bin stay on the schedule of any day on which it was lifted?
- **A file that's cut short in its last cell is billed as it stands,** with exit code 0. A
  `paid_lifts` of 12 cut to 1 got a paid lift billed. A lift that lost its tag was billed to a nearer
  neighbour, without `--decisions`. Should a last row with no line ending be refused, or warned of?
- **A refunded lift that's still owed by the same customer isn't paid for,** and the run exits with
  0. If it's counted against another of their bins, it goes from `review` to `refunded`. README.md
  only says to raise a charge by hand for a wrong customer. If the lift is put back as it was billed,
  it's `already_billed`, in spite of the refund and its mark.
- **The office's own columns are lost** when the next worksheet replaces the decisions, such as a
  remark on why a lift was voided.
- **A worksheet that's printed without `--decisions` and saved over the day's file loses its voids,**
  and the next `bill` charges for them. README.md warns of it, but each phone call is now a chance.
- **A damaged ledger entry can hide a customer's wrong charge** (NOTES.md's second question). With L1
  billed to ann and now bob's, `bill --customer ann` lists nothing and exits with 0. Deleting the
  entry, as README.md advises, makes it bob's `already_billed`, and ann's charge is never reviewed.
  With a lost ledger, a billed lift that's then voided is just `void`.
- **A `yes` under `refunded` is taken on trust, even before there's a charge.** The lift is billed,
  and once it's voided it's `refunded` with exit code 0, without ever being for `review`.
- **These get a paid lift billed without a warning:** the next day's upload, if it's within 24 hours;
  "Cole Sons" typed once with a no-break space, which looks the same; and a second shake just over 30
  seconds after the first.
- **Everything goes by a lift's id.** One event under two ids is billed twice, without `--decisions`.
  A billed id that's used again the next day isn't billed, and puts the first, right charge up for
  `review`.
- **One lift dated 1970 stops the whole day,** even if it's void, until the upload is edited.
- **Five lifts in a row whose photos always get a 500 block every later overage,** in each run, until
  `--patience` is raised.

## 2027-01-07, of 882e512
The code is the same as in the review above, so its three bugs stand. I looked where it didn't, again
with the built program and stand-in servers:
- **Connections:** a charge that's made and then cut off on a reused connection, followed by a 4xx or
  by no server. Also early 413s, 1xx answers, odd receipts, surplus bytes after a photo, URLs with a
  path, and https with good and bad certificates. Each token went only to its own server.
- **The machine:** Ctrl-C, SIGTERM and SIGHUP during a look-up or a charge, closed or full outputs,
  and failed syncs, renames, removals and locks in the ledger. A rerun always billed just the rest.
- **Files:** pipes, links, the program's output as its input, decisions that change during a run,
  spreadsheets' headings and numbers, ids such as `CON` and `-rf`, and odd names in the ledger.
- **Size:** 500 charges took under a second, even with 300,000 old entries in the ledger. 2,000
  photos of 2 MB took no more memory than 100, and 5,000 uploads took under a second.
- **The release** builds as README.md says, and prints its previews and first worksheet.

### Bugs
Rows are shown as above, with the same bin and lift unless it says otherwise.

1. **Good decisions are refused over the headings of the office's own columns.** It's minor, since
   nothing is sent, and renaming a column gets past it.
   - Input: decisions saved in Windows-1251, with the header
     `lift_id,decision,bin_id,refunded,причина,заметка` ("reason" and "note") and the row
     `L1,void,,,a,b`.
   - Right: L1 is `void`, as it is if the file is saved in UTF-8. README.md says that only the four
     columns are read, and NOTES.md that the others needn't be UTF-8.
   - Seen: every command exits with 2, saying "two columns have the same name, on line 1", though no
     two have. `αιτία,όνομα` in Windows-1253 does the same. Two columns that are both headed `note`
     are refused too, though neither is read.

### For the owner to decide
I saw each of these. They follow the written rules or no rule covers them, but they can hurt. The
first five end with exit code 0.
- **A trial against a test billing server leaves its overages unbilled for good,** if it used the
  real ledger. Run `bill`, change `BILLING_URL` to the real server, and run it again. L1 is
  `already_billed`, and the real server is never called. Should a ledger belong to one server?
- **Two customers' worksheets that are out at once lose each other's voids.** Print ann's and bob's
  from the same decisions, and void a lift in each. Save ann's as the day's file and bill her, then do
  the same for bob, and then bill the rest. Ann is charged for the lift that her report showed as
  `void`. README.md warns of a deleted row, but here nobody deleted one. Should it say to finish one
  worksheet before printing the next?
- **A gateway's 404 can get a lift billed twice.** L1's charge is made, but its answer is lost. By the
  rerun the key is forgotten, and the look-up gets an HTML page with a 404, as from a gateway during a
  deployment. L1 is charged again, though the ledger has it as unconfirmed. README.md does require
  true look-ups. Should a 404 have to name the lift, as a 200 does?
- **A rerun that leaves out `--tolerance` bills lifts that were flagged.** Ann has used her one paid
  lift, and another has no tag and is 400 cm from her bin. `bill --tolerance 200` flags it, and a plain
  `bill` then charges for it. Should the ledger guard against that, as it does for `--decisions`?
- **A `void` that's typed in the wrong column is ignored,** as in `L1,,void,`, and L1 is billed. Under
  `status`, where the worksheet itself prints `void`, it's ignored too.
- **Five photos that always get a 500 needn't be in a row to block the day.** With ten overages and
  every other photo failing, the first run bills five. In the next, those no longer start the count
  again, so a late upload's overage is "not tried". NOTES.md allows it, but README.md says "in a row".
- **README.md has no step for a charge that "may have been billed", but wasn't.** After 503s and a
  correction to bob, L1 is for `review` and bob is never billed. Only a `yes` under `refunded` clears
  it, though there was nothing to refund.
- **Two kinds of billing server can't finish a run.** If a receipt repeats the charge with its photo,
  a 13 MiB photo leaves the lift `unconfirmed` in every run, since the answer is too large. If an https
  server sends a 404 with no length and just hangs up, nothing is ever billed.
- **Anything that's labelled as an image is attached as the photo,** such as an HTML page or gzip data
  that comes as `image/jpeg` with no `Content-Encoding`.
