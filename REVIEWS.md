# Reviews

## 2027-01-07, at 5c43f71
All of this was run on the built program, with example/book/settings.json unless it says otherwise.

**Tried, and found sound:**
- 15,000 random runs of `merge` (all three layouts), `extend`, `settle` and `ruling`, with `due` and `show` between them, against a model written for this review.
- `extend` with malformed and extreme dates, odd and repeated transactions, a book cut at every byte, a full or closed output, and links.
- 80 merges and extensions at once, and an `extend` behind a merge that waited 70 seconds for a named pipe.
- Files sent twice, joined, empty, in UTF-16 or with bare CRs, and the largest amounts.
- 30,000 files in one run (1 second), and 2.4 million records (6 seconds, and 2 to 3 for other commands).

### Bugs
**1. A note's text is merged as a record if its row is the last, and the file has no final line ending.** Merge this into an empty book, as `northbank-1`, with no line ending after the last quote:

    txn_id,arn,type,amount,date,merchant
    T1,R1,CB1,100.00,2027-01-04,x
    T2,R2,CB1,5.00,2027-01-05,"Customer forwarded this:
    T1,R1,REP,100.00,2027-01-06,x
    please check"

- *Right:* T1 stays open with 100.00 in dispute, and T2's row is reported. The file is valid CSV with two rows and no representment, and by rule 7 in NOTES.md the text of a note in a valid row is never merged. The program does just that if the line ending is there, or `omits_last_line_ending` is set.
- *Seen:* lines 3 and 5 are unreadable (exit code 1), but line 4 is accepted as a representment, and the book is saved with `1 case, 0 open, 0.00 in dispute`. Adding the line ending and merging again leaves T1 closed, and its real representment (`T1,R7,REP,30.00,2027-01-08,x`) is then rejected. No command undoes it.

**2. An ordinary address holds up its row if the house number is a cycle's code.** This one is minor, since the row is reported. Give northbank `"amounts": "cents"` and rheinpay's cycles (`1`, `2` and `3`), and merge:

    txn_id,arn,type,amount,date,merchant
    T1,R1,1,10000,2027-01-04,"Via Roma, 2
    20121, Milano"
    T2,R2,1,10000,2027-01-04,"Via Roma, 12
    20121, Milano"
    T3,R3,1,10000,2027-01-04,"Bar Sport, Via Roma, 2, 20121, Milano, Italy"

- *Right:* three new cases. The rows are valid, and README.md says "An ordinary address doesn't hold a row up." The test in NOTES.md for what looks like a record does describe what happens, so the two pages disagree.
- *Seen:* only T2 opens. T1 and T3 are unreadable, as a quoted cell "seems to have a record in it", until someone edits the acquirer's file.

### For the owner to decide
These follow README.md or NOTES.md, but could hurt. Each was seen. The cases below are chargebacks of 100.00 on 2027-01-04, so their deadline is 01-19.
1. **An extension that's entered late is refused.** After `settle 2027-01-20`, `extend 2027-01-27` is refused. An answer dated 01-25 is then voided, and the 100.00 stays won, though it was in time for the network. The same goes if that answer is merged before `extend` (open questions 1 and 2).
2. **A mistyped extension can't always be put right,** though the ticket says it can. Type 01-21 for 01-27, and an answer of 01-25 is voided for good. Type 2072-01-22 for 2027-01-22, and a late answer of 01-28 closes the case for good (open questions 1 and 3).
3. **A note in a damaged row is merged too.** Rule 7 only covers valid rows. Line 4 of bug 1's file also closes T1 if the file is cut after that line, or if T2's row has a cell too many. A record in a sound row's note is merged as well, if the note begins with a line break and the row before has an unclosed quote in that column. The exit code is 1, but the book is saved.
4. **One misdated representment does lasting harm.** Dated 2072-01-12, it's voided, and the copy with the right date, 2027-01-12, is a duplicate. It also lets `settle 2028-01-20` through, which wins every unanswered part. Each run exits with 0.
5. **A cut delimited file merges with exit code 0.** Cut at a line's end, it loses the rest. With `omits_last_line_ending` and cents in the last column, 12550 cut to 125 opens a case for 1.25, and the whole file's record is then rejected. A fixed-width file with one line in place of another passes its trailer.
6. **A second dispute may never reach the book.** A chargeback on another transaction with the same reference and amount is a duplicate, with exit code 0. A second partial chargeback on one transaction, with its own reference, is rejected.
7. **A sound row is held back by a note** such as `"Bought shoes, 100.00, 2026-12-20`, followed by a line break and `never arrived"`. Only editing the file gets it in.
8. **If book.json has gone, `merge` starts a new book** with no warning, and exit code 0.
