# Notes

## Open questions about the spec
None.

## Rules that must always hold
1. A re-sent record is never counted twice: one with the same acquirer reference, cycle and amount as one in the book changes nothing.
2. A case only moves forward, a step at a time: chargeback, representment, second chargeback.
3. A representment that's dated after its deadline is voided, and never moves money. One that's in time is never voided.
4. The total disputed amount is the sum of the open cases, to the cent.
5. No case has more in dispute than was charged back, or less than nothing.
6. No record is lost: each is in the report, and nothing leaves a case's history. The owner accepts that with `trust_quotes`, two stray quotes can hide one.
7. Only what an acquirer sent as a record is merged, and never the text of a note in a row that's valid, or would be with its line ending.
8. The same files, in the same order, give the same book, whichever is read fastest, and a run that fails leaves the book whole.
9. With a trailer set, a file that's lost it, or a record's line, never changes the book.
10. No record comes from a fixed-width line of the wrong length.
11. No case opens with a deadline after `holidays_through`.
12. Every cent charged back is in exactly one place: in dispute, won, or given back to the acquirer.
13. Only `settle` wins an unanswered part, never before its deadline, and only a ruling decides a second chargeback.
14. For the same deadlines, settling and rulings never change whether a record is accepted, a duplicate, voided or rejected.
15. `extend` changes only the named cases, and a refused run changes none.
16. No case's deadline is ever earlier than the one that it opened with.
17. A run never overwrites another folder's book.
18. No case opens with a chargeback dated before `holidays_from`.
19. No ruling overturns one with a later date.

## Other rules
- The team sets the number of days and the holidays. Without `holidays_from` or `holidays_through`, the list is taken to be complete at that end.
- Business days are Monday to Friday, apart from holidays. The chargeback's own day isn't counted, and a representment on the deadline itself is in time.
- A case's deadline is counted when it opens, and only `extend` changes it. A later change to the settings only affects new cases. A second chargeback has no deadline.
- Duplicates are found first, then `holidays_from` is looked at, then whether the deadline would be after the year 9999, and then `holidays_through`. None of the last three affects a case that exists.
- One run takes its records in order of date, then cycle, then file, then line. So several days' files can be merged together, and their order only decides between records of one date and cycle.
- Only a representment's own date counts, so merging a file late never voids anything. The first copy that's merged stands, even a late one whose original was in time.
- A voided representment stays in the history, so sending it again is a duplicate, even with another date. One that's in time, with another reference or amount, can still follow it.
- A record is rejected if it skips or repeats a cycle, or is dated before what it answers, or is for more. A late representment is voided instead, if its case exists.
- All amounts are taken to be in one currency, so an exchange rate is no reason for a larger answer.
- A rejected record isn't kept. If it came before what it answers, merge its file again once that's in.
- A reference belongs to its acquirer, so two acquirers may use the same one. Within one acquirer, the same reference, cycle and amount is a duplicate even if it names another transaction.
- A case's unanswered part is its chargeback, less any representment that stands. That part and a second chargeback are decided separately, and the case is open while either is in dispute.
- A case's later records may come from any acquirer, with any reference.
- Transactions and references are printable ASCII, and are compared exactly, after spaces around them are dropped.
- An amount is above zero, with no sign or thousands separator. A decimal one has exactly two places.
- A bad line costs only itself, unless its quote makes a valid row with later lines. But a file that's missing, has a wrong header or trailer, or matches no acquirer stops the run, and nothing is merged.
- A quoted cell may have line breaks. But every line of a row is unreadable if one of them is a record by itself, or, without `trust_quotes`, if a cell or two of the lines look like one. A note and records between two stray quotes can be the same bytes, so all of those lines are held back, even sound ones, until the file is mended.
- In a delimited file, a line of spaces isn't blank, unless it's the last and has no line ending.
- A delimited file's header is wrong if it looks like a record, or has a date for a name.
- Text looks like a record if it has at least two separators, and three of these: a line break, as many separators as a row, a cycle's code, an amount and a date. In cents, a number only counts as an amount along with a code, a date or a line that's as wide as a row.
- Every fixed-width acquirer pads its records in full, by bytes. A line of exactly `line_length` is one record, whatever its unused columns hold.
- A fixed-width header or trailer may be of any length, but is unreadable if it has more than blanks after `line_length`, or a whole record in it.
- Records that have run together are reported as one line, and none of them is merged.
- Without a `trailer`, an empty file is a day with no records.
- Only a file's last trailer is checked, and only its count, against the whole file. Two records that have run together count as one line, so they stop the run if the trailer counts both.
- `settle` wins each unanswered part in dispute whose deadline is on or before its date. It refuses a date that's after every record in the book, even the voided ones. So one record that's misdated far ahead lets any date up to its own through. A ruling isn't a record, so its date doesn't count.
- A representment that's accepted on a settled case comes out of what was won, and the rest stays won. A second chargeback puts only its own amount in dispute.
- A case that's merged after a `settle` waits for the next one, even if its deadline has passed.
- If `ruling` refuses several transactions, it names only the first. There's no limit on how late a ruling's date may be.
- The ruling that was entered last stands, even in an older book whose rulings are out of order, and only its date limits the opposite result. A ruling that's passed over leaves no trace, so its date limits nothing.
- What was won, taken back or ruled stays in a case's history, with its amount at the time, in the order in which it was entered.
- `extend` takes any day, even a weekend, a holiday or one after `holidays_through`, with no upper limit. It replaces any earlier extension, which leaves no trace, and the deadline that the case opened with undoes it.
- `extend` moves no money, and changes no record. It takes a case that's answered, closed or settled, apart from the dates in the next three lines. If several transactions are refused, it names only the first.
- An extension never brings back a voided representment, so `extend` refuses a date on or after one's.
- An extension never reopens a settled case, so `extend` refuses a date after the one that it was settled on, even if all that was won has been taken back. An answer after the deadline that stays is then voided.
- Putting a mistyped extension right never voids a representment that stands, so `extend` refuses a date before one's.
- A `Book:` line, or a case's first line in `show`, only gives what's won if that's above zero.
- There are no corrections: a record that's in the book stays as it was sent, and no command undoes a `settle`. A book that's edited by hand is at the team's own risk.
- `merge`, `settle`, `ruling` and `extend` wait for each other on the same folder. Only `merge` reads the settings.
- settings.json and book.json may be links to files in their folder. A command that saves refuses a link that leaves the folder, even if it comes back, and an absolute one to a book that doesn't exist yet.
