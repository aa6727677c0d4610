# Reviews

## 2027-01-07, at 5c43f71
All of this was run on the built program, with example/book/settings.json unless it says otherwise.

**Tried, and found sound:**
- 15,000 random runs of `merge` (all three layouts), `extend`, `settle` and `ruling`, with `due` and `show` between them, against a model written for this review.
- `extend` with malformed and extreme dates, odd and repeated transactions, a book cut at every byte, a full or closed output, and links.
- 80 merges and extensions at once, and an `extend` behind a merge that waited 70 seconds for a named pipe.
- Files sent twice, joined, empty, in UTF-16 or with bare CRs, and the largest amounts.
- 30,000 files in one run (1 second), and 2.4 million records (6 seconds, and 2 to 3 for other commands).

### Bugs
**1. A note's text is merged as a record if its row is the last, and the file has no final line ending.** Merge this into an empty book, as `northbank-1`, with no line ending after the last quote:

    txn_id,arn,type,amount,date,merchant
    T1,R1,CB1,100.00,2027-01-04,x
    T2,R2,CB1,5.00,2027-01-05,"Customer forwarded this:
    T1,R1,REP,100.00,2027-01-06,x
    please check"

- *Right:* T1 stays open with 100.00 in dispute, and T2's row is reported. The file is valid CSV with two rows and no representment, and by rule 7 in NOTES.md the text of a note in a valid row is never merged. The program does just that if the line ending is there, or `omits_last_line_ending` is set.
- *Seen:* lines 3 and 5 are unreadable (exit code 1), but line 4 is accepted as a representment, and the book is saved with `1 case, 0 open, 0.00 in dispute`. Adding the line ending and merging again leaves T1 closed, and its real representment (`T1,R7,REP,30.00,2027-01-08,x`) is then rejected. No command undoes it.

**2. An ordinary address holds up its row if the house number is a cycle's code.** This one is minor, since the row is reported. Give northbank `"amounts": "cents"` and rheinpay's cycles (`1`, `2` and `3`), and merge:

    txn_id,arn,type,amount,date,merchant
    T1,R1,1,10000,2027-01-04,"Via Roma, 2
    20121, Milano"
    T2,R2,1,10000,2027-01-04,"Via Roma, 12
    20121, Milano"
    T3,R3,1,10000,2027-01-04,"Bar Sport, Via Roma, 2, 20121, Milano, Italy"

- *Right:* three new cases. The rows are valid, and README.md says "An ordinary address doesn't hold a row up." The test in NOTES.md for what looks like a record does describe what happens, so the two pages disagree.
- *Seen:* only T2 opens. T1 and T3 are unreadable, as a quoted cell "seems to have a record in it", until someone edits the acquirer's file.

### For the owner to decide
These follow README.md or NOTES.md, but could hurt. Each was seen. The cases below are chargebacks of 100.00 on 2027-01-04, so their deadline is 01-19.
1. **An extension that's entered late is refused.** After `settle 2027-01-20`, `extend 2027-01-27` is refused. An answer dated 01-25 is then voided, and the 100.00 stays won, though it was in time for the network. The same goes if that answer is merged before `extend` (open questions 1 and 2).
2. **A mistyped extension can't always be put right,** though the ticket says it can. Type 01-21 for 01-27, and an answer of 01-25 is voided for good. Type 2072-01-22 for 2027-01-22, and a late answer of 01-28 closes the case for good (open questions 1 and 3).
3. **A note in a damaged row is merged too.** Rule 7 only covers valid rows. Line 4 of bug 1's file also closes T1 if the file is cut after that line, or if T2's row has a cell too many. A record in a sound row's note is merged as well, if the note begins with a line break and the row before has an unclosed quote in that column. The exit code is 1, but the book is saved.
4. **One misdated representment does lasting harm.** Dated 2072-01-12, it's voided, and the copy with the right date, 2027-01-12, is a duplicate. It also lets `settle 2028-01-20` through, which wins every unanswered part. Each run exits with 0.
5. **A cut delimited file merges with exit code 0.** Cut at a line's end, it loses the rest. With `omits_last_line_ending` and cents in the last column, 12550 cut to 125 opens a case for 1.25, and the whole file's record is then rejected. A fixed-width file with one line in place of another passes its trailer.
6. **A second dispute may never reach the book.** A chargeback on another transaction with the same reference and amount is a duplicate, with exit code 0. A second partial chargeback on one transaction, with its own reference, is rejected.
7. **A sound row is held back by a note** such as `"Bought shoes, 100.00, 2026-12-20`, followed by a line break and `never arrived"`. Only editing the file gets it in.
8. **If book.json has gone, `merge` starts a new book** with no warning, and exit code 0.

## 2027-01-07, second review, at bb3eb17
The code is the same as above, so those findings stand, and the numbers go on from theirs. Again, all of this was run on the built program, with example/book/settings.json unless it says otherwise.

**Tried, and found sound:**
- 6,000 generated valid delimited files, with eight separators, columns in any order, and notes with quotes, line breaks and records in them. Each row was read as it was sent, or reported.
- Extreme and misspelled settings, odd arguments, and file names with line breaks, escapes or bad UTF-8.
- 240 merges that were sent INT, TERM, HUP or KILL at random, and a save that ran out of room. The book was always the old one or the new one.
- Two merges at once, one of them through a link to the folder. A book.json that links out of its folder is refused, and a private one stays private.
- Books saved by the programs at fbafd64 and 3f54ff4, and those programs on an extended book.
- 300,000 voided records in one case, a million stray quotes, 500,000 columns, 100,000 transactions in one command, and 80,000 files with only 256 open at once (each under 3 seconds). A book of 2.2 GB saves and loads.

### Bugs
**3. If the folder is replaced during a run, another book is overwritten, with exit code 0.** Let `old` have a book with the case OLD, and `new` one with the case NEW. northbank-1 has a chargeback for T1, and the pipe only makes the timing sure:

    ln -s old current; mkfifo northbank-pipe
    tmp/main merge current northbank-pipe &
    sleep 1; ln -sfn new current
    cat northbank-1 > northbank-pipe; wait

- *Right:* T1 goes into the book that was read, or the run stops with exit code 2. Either way `new` keeps NEW, since by rule 6 nothing leaves a case's history.
- *Seen:* exit code 0 and no warning. `new` now has OLD and T1, and NEW is gone for good. `old` doesn't have T1. The same happens with no link, when two folders are swapped by `mv`, as in restoring a backup. It needs no pipe either: `merge` with an ordinary file, and `extend`, both did it when the swap came half a second into a run on a million cases. The swap has to come during a run, so it will be rare.

**4. An ordinary address of two lines holds up its row, depending on the columns around it.** This is minor, since the row is reported. It's like bug 2, but needs no cents, no change to the settings and no special house number. Merge this as `rheinpay_1`:

    Datum;Stufe;Transaktion;Referenz;Betrag;Anschrift;Kaufdatum;Kaufbetrag;Anzahl
    04.01.2027;1;T1;R1;980,00;"Hauptstr. 15
    10115 Berlin";20.12.2026;980,00;1
    04.01.2027;1;T2;R2;980,00;"Hauptstr. 15
    10115 Berlin";20.12.2026;980,00;4

And this as `northbank-1`:

    txn_id,arn,sale_date,sale_amount,address,type,amount,date
    T3,R3,2026-12-20,100.00,"Harbor Books, Inc., Unit 4, 12 Main St
    Salem",CB1,100.00,2027-01-04

- *Right:* three new cases. The rows are valid, and README.md says "An ordinary address doesn't hold a row up." As with bug 2, the rule in NOTES.md does describe what happens.
- *Seen:* only T2 opens. The lines of T1 and T3 are unreadable, as a quoted cell "seems to have a record in it", until someone edits the acquirer's file. T1 differs from T2 only in its quantity, so in that layout it's any purchase of one, two or three items with such an address.

### For the owner to decide
These follow README.md or NOTES.md, but could hurt. Each was seen. Chargebacks are for 100.00 on 2027-01-04 unless it says otherwise.

9. **A chargeback with last year's date wins money that was answered in time.** Sent as 2026-01-04, it opens with a deadline of 2026-01-16. Its corrected copy is a duplicate, an answer of 2027-01-08 is voided, and `settle 2027-01-08` wins the 100.00. Each run exits with 0, and `extend` then refuses to put it right.
10. **Nothing guards the start of the holiday list,** as `holidays_through` guards its end. The example lists no holiday before 2027, so a chargeback of 2026-12-21 counts Christmas Day. An answer of 2027-01-06 is voided by that one day, with exit code 0.
11. **Only one representment can stand.** Of two in time, for 60.00 and 40.00, the second is rejected, and `settle` wins that 40.00. If two are dated the same day, the order of the files decides: 100.00 and 30.00 leave either nothing or 70.00 in dispute, though NOTES.md says that files can be merged "in any order".
12. **Running an old `ruling` again can overturn a newer one,** though README.md calls it safe to run again. After `won` on 01-20 and `lost` on 02-01, the first command makes it won again. The row does say `overturned`. And a ruling on the wrong transaction can't be withdrawn, so that second chargeback never returns to `due`.
13. **A second header in a delimited file is reported, but not obeyed.** If two files are joined, and the second has `arn` before `txn_id`, its cases are saved under their references. The exit code is 1, and no command removes them.
14. **Three ways past a fixed-width file's checks, each with exit code 0.** A file of two batches with running counts (`TRL1`, then `TRL2`) passes when it's cut after the first, though by rule 9 a file that has lost its trailer changes nothing. An amount of 12550 whose last digit has become a space opens a case for 12.55. And with the transaction in the first column and no `trailer`, a record for `HDR7Q2` with a bad amount is in no list. (With a `trailer`, even a sound record for it stops the run.)
15. **A merge that's piped into another change can wait for ever.** It keeps the lock until its report has been read. So a script that reads the report, and runs `extend` on a new case before reading on, works with 10,000 records and hangs with 20,000. It does say that it's waiting for the lock.
