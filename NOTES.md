# Notes

## Open questions about the spec
None.

## Rules that must always hold
1. A re-sent record is never counted twice: one with the same acquirer reference, cycle and amount as one in the book changes nothing.
2. A case only moves forward, a step at a time: chargeback, representment, second chargeback.
3. A representment that's dated after its deadline is voided, and never moves money. One that's in time is never voided.
4. The total disputed amount is the sum of the open cases, to the cent.
5. Every cent charged back is in exactly one place: in dispute, won, or given back to the acquirer. So no case has more in dispute than was charged back, or less than nothing.
6. No record is lost: each is in the report, and nothing leaves a case's history. The owner accepts that with `trust_quotes`, two stray quotes can hide one.
7. Only what an acquirer sent as a record is merged. That's never a fixed-width line of the wrong length, or the text of a note in a row that's valid, or would be with its line ending.
8. With a trailer set, a file that's lost it, or a record's line, never changes the book. A file that's cut just after an earlier trailer with the right count still has one.
9. The same files, in the same order, give the same book, whichever is read fastest.
10. A run that fails leaves the book whole, one that's refused changes no case, and none overwrites another folder's book.
11. No case opens with a chargeback dated before `holidays_from`, or a deadline after `holidays_through`.
12. No case's deadline is ever earlier than the one that it opened with, and `extend` changes only the named cases.
13. Only `settle` wins an unanswered part, and never before its deadline.
14. Only a ruling decides a second chargeback, and none overturns one with a later date.
15. For the same deadlines, settling and rulings never change whether a record is accepted, a duplicate, voided or rejected.

## Other rules
**Deadlines**
- Without `holidays_from` or `holidays_through`, the list of holidays is taken to be complete at that end.
- The chargeback's own day isn't counted, and a representment on the deadline itself is in time. A second chargeback has no deadline.
- A case's deadline is counted when it opens, so a later change to the settings only affects new cases.
- Only a representment's own date counts, so merging a file late never voids anything.

**Records**
- One run takes its records in order of date, then cycle, then file, then line. So several days' files can be merged together.
- Duplicates are found first, then `holidays_from` is looked at, then whether the deadline would be after the year 9999, and then `holidays_through`. None of the last three affects a case that exists.
- A late representment on a case is voided, even if it would otherwise be rejected. One that's in time, with another reference or amount, can still follow it.
- Of two copies of a record, the first that's merged is kept, even a late one whose original was in time.
- A case's later records may come from any acquirer, with any reference.
- All amounts are taken to be in one currency, so an exchange rate is no reason for a larger answer.
- An amount is above zero, with no sign or thousands separator. A decimal one has exactly two places.
- Transactions and references are printable ASCII, and are compared exactly, after spaces around them are dropped.

**Files**
- A bad line costs only itself, unless its quote makes a valid row with later lines. If that row is held back, so are all of its lines, even sound ones.
- Records that have run together are reported as one line, and none of them is merged. A trailer has to count them as one, or the run stops.
- Without a `trailer`, an empty file is a day with no records.
- In a delimited file, a line of spaces isn't blank, unless it's the last and has no line ending.
- The guess holds back a row if one of its cells, or two of its lines, look like a record. A header is wrong if it looks like a record, or has a date for a name.
- Text looks like a record if it has at least two separators, and three of these: a line break, as many separators as a row, a cycle's code, an amount and a date. In cents, a number only counts as an amount along with a code, a date or a line that's as wide as a row.
- A fixed-width header or trailer may be of any length, but is unreadable if it has more than blanks after `line_length`, or a whole record in it.

**Settling, rulings and extensions**
- A ruling isn't a record, so its date doesn't let `settle` take a later one.
- A case that's merged after a `settle` waits for the next one, even if its deadline has passed.
- There's no limit on how late a ruling's or an extension's date may be.
- If `ruling` or `extend` refuses several transactions, it names only the first. For a date that's before both the second chargeback and the opposite ruling, the message gives that ruling's date.
- In a book whose rulings are out of order, only the date of the last one entered limits the opposite result.
- An extension that's replaced leaves no trace, and extending to the deadline that the case opened with undoes it.
- A case still counts as settled for `extend` if all that it won has been taken back.

**The book**
- A case's history gives what was won, taken back or ruled in the order in which it was entered.
- A `Book:` line, or a case's first line in `show`, only gives what's won if that's above zero.
- A book that's edited by hand is at the team's own risk.
- settings.json and book.json may be links to files in their folder. A command that saves refuses a link that leaves the folder, even if it comes back, and an absolute one to a book that doesn't exist yet.
