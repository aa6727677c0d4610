# Chargeback Feed Merger

Reads several acquirers' daily chargeback files at once into one case book, keyed by card transaction. It tells a second-cycle chargeback from a duplicate, voids representments that are dated after their deadline, and reports what became of every record. It also settles what nobody answered, records the card network's rulings and extensions, and lists what's due.

## Running it
`stet build` writes the program to tmp/main. A book lives in a folder, beside its settings.json:

    cp -r example/book tmp/book
    tmp/main merge tmp/book example/inbox/*0105*   # the first day's three files
    tmp/main merge tmp/book example/inbox/*0120*   # a later day's
    tmp/main due tmp/book                          # what's awaiting settlement or a ruling
    tmp/main settle tmp/book 2027-01-20            # win what nobody answered by then
    tmp/main ruling tmp/book 2027-01-21 won T1001  # or lost, for its second chargeback
    tmp/main extend tmp/book 2027-02-05 T1001      # the network has given longer to answer
    tmp/main show tmp/book T1001                   # one case's history
    tmp/main show tmp/book                         # every case, and the total

`merge` prints its report, and then saves book.json in the folder. The report lists new cases, new cycles, duplicates, voided representments, rejected records and unreadable lines, each with its file and line. It's safe to merge a file again.

A case's *unanswered part* is its chargeback, less any representment that stands. That part and a second chargeback are decided separately, and the case is open while either is in dispute.
- `settle FOLDER DATE` takes the last day whose files are all in, and wins each unanswered part in dispute with a deadline on or before it. A date that's after every record in the book is refused. If a representment is accepted later, it's taken back from what was won.
- `ruling FOLDER DATE won|lost TRANSACTIONS...` takes each second chargeback out of the dispute, as won or as given back. The same result again is passed over, and the opposite one overturns it. The whole run is refused if any of them has no second chargeback, or has one dated after DATE, or if the ruling that stands is the opposite and is dated after DATE.
- `due FOLDER` only lists the parts that are in dispute, by date and then by transaction. An unanswered part's date is its deadline.

Like `merge`, `settle` and `ruling` print their report and then save, and are safe to run again, with one limit. A ruling can be overturned on its own date, so that a slip can be put right. So running the slip again overturns a correction of the same date.

What's won is at the end of each `Book:` line, and `show` lists what was won, taken back and ruled after a case's records. Books from before these commands open with nothing won, but the older program can't open a book that this one has saved.

`extend FOLDER DATE TRANSACTIONS...` makes DATE each case's deadline, even on a weekend or a holiday, and reports and saves as `ruling` does. It replaces any earlier extension, and passes over a case that has that deadline already. `show` then gives the deadline that the case opened with too. Older books open with nothing extended, but the older program can't open a book while it has an extended case. The whole run is refused if a transaction has no case, or if DATE is:
- before the deadline that the case opened with
- before its representment that stands, which would then be late
- on or after one of its voided representments, which would then be in time
- after the date that it was settled on, since it would then have been won early

So enter an extension before you merge a later answer or settle the case.

If FOLDER is replaced during a run, by repointing a link or by `mv`, the run saves into the folder that it read, wherever that is by then. Or it stops with exit code 2, and changes neither book.

| Exit code | Meaning |
|-|-|
| 0 | All is well. There may be duplicates and voided representments. |
| 1 | Some lines were rejected or unreadable, and the rest were saved. For `show`, a transaction has no case. |
| 2 | The run stopped or was refused, and standard error says why. The book is as it was, unless the save itself failed: then it's the old one or the new one. |

The book and the files are held in memory. A million records take about 5 seconds and 1.4 GB, and the other commands take about 2 seconds on a million cases.

## Settings
[example/book/settings.json](example/book/settings.json) has three layouts to start from. `response_days` is the number of business days in which a chargeback may be answered, and `holidays` lists the weekdays that don't count. The optional `holidays_from` and `holidays_through` are the first and last days that this list covers. A chargeback that would open a case is rejected if it's dated before the first, or its deadline is after the last. So extend the list, or get a misdated one corrected, and merge its file again, along with any that answer it. Each of the `acquirers` has:

| Key | Meaning |
|-|-|
| `name` | Its name in the book. Keep it the same, since duplicates are found within one name. |
| `file_prefix` | How its files' names begin. |
| `layout` | `delimited`, with a `separator`, the header's name for each column, and an optional `trust_quotes`. Or `fixed_width`, with each column's first and last byte, counted from 1, `skip_prefixes` for header and trailer lines, and `line_length`, which is required. A line that isn't blank, a header or a trailer is unreadable unless it has exactly that many bytes, without its line ending. |
| `dates` | A pattern with YYYY, MM and DD, such as `DD.MM.YYYY`. |
| `amounts` | `point` (1234.50), `comma` (1234,50) or `cents` (123450). |
| `cycles` | Its codes for `chargeback`, `representment` and `second_chargeback`. |
| `omits_last_line_ending` | Set it to true if its files end without one. Otherwise such a line is taken to be cut short, and is reported as unreadable. If it ends a valid row of several lines, so is each of those that isn't blank. |

**Quotes.** Two stray quotes can make one valid cell of the records between them, so a valid row is held back as unreadable if its cells look like a record (NOTES.md). With `"trust_quotes": true` in a delimited layout, a valid row is read whatever its cells look like, unless it has several lines and one is a record by itself. Headers are checked either way. Each choice has a limit:
- Without it, an ordinary address can be held back, depending on its numbers and the columns around it.
- With it, two stray quotes can hide a record, which is then neither merged nor reported.

**Trailers.** A fixed-width layout may have a `trailer`, such as `{"prefix": "TRL", "count": {"from": 4, "to": 9}}`. Lines with that prefix are treated as those of `skip_prefixes` are. The last line that isn't blank has to be one, with its line ending unless `omits_last_line_ending` is set. What it has in the count's columns, less the spaces around it, has to be digits, and to equal the number of lines, readable or not, that aren't blank, headers or trailers. Otherwise, even for an empty file, the run stops and no file is merged. Only the count is compared, so a file that has lost one line and gained another passes.

**A delimited file that's cut short can go unnoticed,** and so can a fixed-width one with no `trailer`. That happens if it's cut at the end of a line, or with `omits_last_line_ending`, even partway along one.

**A note in a damaged row can be merged.** If the row is cut short before its closing quote, has the wrong number of cells or follows a stray quote, its lines may be read one by one. One that reads as a record is then merged, though the run exits with 1.

## What's proved
The proofs are about calls that finish. That none panics is only tested. So are handing the command line and the files' records to the book, the rows that each command prints, and passing its exit code on.

**The book.** These hold for every book, and every record that's added to it:
- The total disputed amount is the sum of the open cases. An accepted chargeback of either cycle adds exactly its amount, and an accepted representment takes exactly its own out of that total, or out of what's won if its case is settled. No other record moves money.
- No case has more in dispute than was charged back, or less than nothing.
- A record is a duplicate exactly when a case's history has one with the same acquirer, reference, cycle and amount. It then changes nothing, whatever its date and transaction.
- A case moves forward one cycle at a time, and a second chargeback only follows a representment that stands. A case's next step is always accepted, unless it's a duplicate, is late, is dated before what it answers, or is for more.
- A representment on a case, unless it's a duplicate, is voided exactly when it's dated after the deadline.
- The deadline that a case opens with is the set number of business days after the chargeback. Those are Monday to Friday, apart from the settings' holidays.
- No case opens with a chargeback dated before `holidays_from`, or a deadline after `holidays_through`. A new transaction's chargeback, unless it's a duplicate, opens its case if its date and its deadline are within those days.
- A record that's accepted or voided is kept in its case with exactly the acquirer, reference, amount and date that it came with. Nothing else in that case changes, apart from a note of what's taken back, and no other case does.

**Settling and rulings.**
- Every cent that was charged back is in exactly one place: in dispute, won, or given back to the acquirer.
- Settling wins exactly the unanswered parts in dispute whose deadline is on or before its date. No record or ruling wins one.
- A ruling moves exactly the second chargebacks of the cases that it names. No record or settling decides one. The result that was entered last stands, and the same result again changes nothing.
- No ruling overturns one with a later date.
- Settling is refused exactly when its date is after every record, and a ruling exactly when one of its cases has no second chargeback by its date, or has the opposite result standing from a later one. The book is then as it was.
- What's been won, taken back or ruled is only ever added to a case's history, with its date and its amount at the time.
- For the same deadlines, settling and rulings never change whether a record is accepted, a duplicate, voided or rejected. But settling can stop a later extension, and an answer that needed it is then voided.

**Extensions.**
- No case's deadline is ever earlier than the one that it opened with. No record, settling or ruling changes either of those.
- An extension sets the deadline of exactly the cases that it names. Nothing else in them changes, no other case does, and no money moves.
- It's refused exactly when a transaction has no case, or the date is one of the four kinds listed under "Running it". The book is then as it was.
- Even after an extension, a representment that stands is in time, a voided one is late, and no case was settled on a date before its deadline.

**The files.** Cutting a file into lines, finding its header, reading a row's fields and passing the results on are only tested. So is judging whether a note looks like a record, which makes even a sound row unreadable, and that `trust_quotes` turns that off. For the lines after any header, these are proved:
- A line that's a record by itself is read as that record, once. But if it's inside a quoted cell of a valid row, it's listed as unreadable instead.
- The text of a note isn't merged as a record. That's only proved for a row that's valid, or would be with its line ending, and has no stray quote before it.
- No line is passed over. Each is read or listed as unreadable, unless it's blank, begins like a header or a trailer, or is part of a quoted row of several lines. Such a row is read or listed under its first line.
- Every record from a fixed-width file is what its own line says.
- No record comes from a fixed-width line of another length than `line_length`. Even a header or a trailer is unreadable if it has more than blanks after that byte.
- A last line with no line ending is never read as a record, unless the settings allow it, and nor is any line of a valid row that it ends. If it isn't blank, it's listed, or the run stops for want of a trailer.
- With a `trailer`, a file is read exactly when its last line that isn't blank is a finished trailer with the right count. A file that passes is refused once any one record's line is taken out. Cutting the count out of its columns is only tested, and so is that a refused file stops the whole run.

**Saving.** That a command saves the book that it changed, and keeps the lock until then, is only tested. These are proved:
- What's written for a book has exactly its cases and total, and a book that loads has exactly its file's. That a saved book is never refused is only tested.
- Only `merge`, `settle`, `ruling` and `extend` change a file. Each takes the lock before it reads the book, and saves once, after its report has been written.
- Each holds its folder open, and only saves to a name that it has read in that same open folder.
- They only succeed if that save did. `merge` then gives exit code 1 if it has a rejected record or an unreadable line to report, and 0 if not.

## What's tested, or checked at run time
- **Tested:** reading the settings, handing each record to the book, and the report's contents. The book and the report are compared with a plain model on generated records, over several days. So are the amounts that are won, ruled and due, with settling, rulings and extensions between the records.
- **Tested on generated notes and names:** in a valid file, each row is read exactly as it was sent, or is reported. With `trust_quotes`, it's only reported if it has several lines and one is a record by itself. An accent in a fixed-width line doesn't change its amount, whether it's padded by bytes or by characters.
- **Tested on damaged files:** with a `trailer`, a file that's cut at any byte before that ends, or has lost any of its records, leaves the book as it was. Without one, and without `trust_quotes`, with stray quotes, changed bytes and damaged line endings on any lines, each record is read or its line is reported. Finding a damaged record inside a quoted cell or a header depends on what it looks like (NOTES.md), so a small piece of one can be missed. None is looked for in the unused columns of a fixed-width line of the right length. A digit that has changed to another isn't noticed, and without a `trailer`, nor is a line that's missing altogether.
- **Tested in simulation:** every record reaches the book once, in the same order whichever file is read fastest, and the total adds up after every step. Two runs at once lose nothing. A kill, a power cut or a failing disk leaves the old book or the new one. Whenever its folder is replaced, a run changes only the book that it read, or neither.
- **Checked on every load:** a book.json is refused and left alone if its total is wrong, two cases share a record, or a case has a cycle, a date or an amount that the rules above don't allow. Its deadlines aren't counted again.

NOTES.md has the finer rules.
