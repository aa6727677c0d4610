# Chargeback Feed Merger

This program is for a card issuer's disputes team, which gets a chargeback file every day from each acquirer, in that acquirer's own layout. It reads all of the files at once into one *case book*, which has a case for each card transaction, and reports what became of every record.

A case opens with a *chargeback*. The acquirer may answer that with a *representment*, within a set number of business days, and a *second chargeback* may follow the answer. Those are the case's three *cycles*. The program tells a new cycle from a record that was sent twice, and voids a representment that's dated after its deadline.

A case's *unanswered part* is its chargeback, less any representment that stands. The issuer wins that part by settling it once the deadline has come, while a second chargeback waits for the card network's ruling. The case is open while either is in dispute.

## An example
Run `stet build`, which writes the program to tmp/main. A book lives in a folder, beside its settings.json, so copy the example's folder and merge the first day's files into it:

```console
$ cp -r example/book tmp/book
$ tmp/main merge tmp/book example/inbox/*0105.csv example/inbox/PAC0105.txt
New cases: 4
  T1001  chargeback  2027-01-04  125.50  northbank  74001   example/inbox/northbank-0105.csv:2
  T2001  chargeback  2027-01-04  980.00  rheinpay   RP-881  example/inbox/rheinpay_0105.csv:2
  T1002  chargeback  2027-01-05   40.00  northbank  74002   example/inbox/northbank-0105.csv:3
  T3001  chargeback  2027-01-05   60.00  pacific    P55     example/inbox/PAC0105.txt:2
New cycles: 0
Duplicates: 0
Voided: 0
Rejected: 0
Unreadable lines: 0
Book: 4 cases, 4 open, 1205.50 in dispute
```

Later files build on the saved book. Here northbank sends one chargeback again, and rheinpay answers a day late:

```console
$ tmp/main merge tmp/book example/inbox/*0120*
New cases: 1
  T3002  chargeback  2027-01-20  19.99  pacific  P56  example/inbox/PAC0120.txt:3
New cycles: 3
  T1001  representment      2027-01-19  125.50  northbank  74001  example/inbox/northbank-0120.csv:3
  T3001  representment      2027-01-20   60.00  pacific    P55    example/inbox/PAC0120.txt:2
  T1001  second chargeback  2027-01-20  125.50  northbank  74001  example/inbox/northbank-0120.csv:2
Duplicates: 1
  T1002  chargeback  2027-01-05  40.00  northbank  74002  example/inbox/northbank-0120.csv:4
Voided: 1
  T2001  representment  2027-01-20  980.00  rheinpay  RP-881  example/inbox/rheinpay_0120.csv:2  the deadline was 2027-01-19
Rejected: 0
Unreadable lines: 0
Book: 5 cases, 4 open, 1165.49 in dispute
```

Now win what nobody answered, enter a ruling, and look at that case's history:

```console
$ tmp/main settle tmp/book 2027-01-20
Won: 2
  T2001  2027-01-19  980.00  rheinpay   RP-881
  T1002  2027-01-20   40.00  northbank  74002
Book: 5 cases, 2 open, 145.49 in dispute, 1020.00 won
$ tmp/main ruling tmp/book 2027-01-21 won T1001
Ruled won: 1
  T1001  2027-01-20  125.50  northbank  74001
Book: 5 cases, 1 open, 19.99 in dispute, 1145.50 won
$ tmp/main show tmp/book T1001
T1001: closed, deadline 2027-01-19, 125.50 won
  chargeback         2027-01-04  125.50  northbank  74001
  representment      2027-01-19  125.50  northbank  74001
  second chargeback  2027-01-20  125.50  northbank  74001
  ruled won          2027-01-21  125.50
```

## Commands
**`merge FOLDER FILES...`** adds the files' records to the book. Its report lists new cases, new cycles, duplicates, voided representments, rejected records and unreadable lines, each with its file and line. A record is rejected if it skips or repeats a cycle, is dated before what it answers, or is for more. A rejected record isn't kept, so if it came too soon, merge its file again later. A file that's missing, has a wrong header or trailer, or matches no acquirer stops the run, and nothing is merged.

**`settle FOLDER DATE`** wins each unanswered part in dispute whose deadline is on or before DATE. Give it the last day whose files are all in. It refuses a date that's after every record in the book, counting voided ones. If a representment is accepted later, its amount is taken back from what was won, and the rest stays won.

**`ruling FOLDER DATE won|lost TRANSACTIONS...`** takes each case's second chargeback out of the dispute, as won or as given back to the acquirer. The same result again is passed over, and the opposite one overturns it. The whole run is refused if any of the cases has no second chargeback, has one dated after DATE, or has the opposite ruling standing from a date after DATE.

**`extend FOLDER DATE TRANSACTIONS...`** makes DATE each case's deadline, when the network has given longer to answer. DATE may be any day, even a weekend, a holiday or one after `holidays_through`. It replaces any earlier extension, and a case that has that deadline already is passed over. Enter an extension before you merge a later answer or settle the case, because the whole run is refused if a transaction has no case, or if DATE is:
- before the deadline that the case opened with
- before its representment that stands, which would then be late
- on or after one of its voided representments, which would then be in time
- after the date that it was settled on, since it would then have been won early

**`due FOLDER`** lists the parts that are awaiting settlement or a ruling, by date and then by transaction. An unanswered part's date is its deadline.

**`show FOLDER [TRANSACTIONS...]`** prints those cases' histories, or every case and the total. It gives a case's records, and then what was won, taken back or ruled. For an extended case, it also gives the deadline that the case opened with.

`due` and `show` change nothing. The other four wait for each other on the same folder, print their report, and then save book.json. They're safe to run again, apart from one limit on rulings below. If FOLDER is replaced during a run, by repointing a link or by `mv`, the run either saves into the folder that it read, or stops and changes neither book. Books that older versions saved still open.

| Exit code | Meaning |
|-|-|
| 0 | All is well. There may be duplicates and voided representments. |
| 1 | Some lines were rejected or unreadable, and the rest were saved. For `show`, a transaction has no case. |
| 2 | The run stopped or was refused, and standard error says why. The book is as it was, unless the save itself failed: then it's the old one or the new one. |

## Settings
Only `merge` reads settings.json. [The example's](example/book/settings.json) has three layouts to start from.

`response_days` is the number of business days in which a chargeback may be answered. Those are Monday to Friday, apart from the dates in `holidays`. The optional `holidays_from` and `holidays_through` are the first and last days that this list covers. A chargeback that would open a case is rejected if it's dated before the first, or its deadline is after the last. When that happens, add to the list or get the date corrected, and merge its file again, along with any that answer it.

Each of the `acquirers` has these keys:

| Key | Meaning |
|-|-|
| `name` | This is its name in the book. Keep it the same, since duplicates are found within one name. |
| `file_prefix` | Its files' names begin with this. |
| `layout` | Its `type` is `delimited` or `fixed_width`, as described below. |
| `dates` | This is a pattern with YYYY, MM and DD, such as `DD.MM.YYYY`. |
| `amounts` | This is `point` (1234.50), `comma` (1234,50) or `cents` (123450). |
| `cycles` | These are its codes for `chargeback`, `representment` and `second_chargeback`. |
| `omits_last_line_ending` | Set this to true if its files end without a line ending. Otherwise such a line is taken to be cut short, and is reported as unreadable. If it ends a valid row of several lines, so is each of those that isn't blank. |

**A delimited layout** has a `separator`, and the header's name for each of the `columns`. A quoted cell may have line breaks, so two stray quotes can make one valid cell of the records between them. A row of several lines is therefore held back as unreadable if one of them is a record by itself. The program also guesses, and holds back a valid row whose cells or lines only look like records. `"trust_quotes": true` turns off that guess. Headers are checked either way.

**A fixed-width layout** has the first and last byte of each of the `columns`, counted from 1, and `skip_prefixes` for header and trailer lines. It needs a `line_length`. A line that isn't blank, a header or a trailer is unreadable unless it has exactly that many bytes, without its line ending.

It may also have a `trailer`, such as `{"prefix": "TRL", "count": {"from": 4, "to": 9}}`, whose prefix is skipped as the others are. The last line that isn't blank then has to be a trailer, with its line ending unless `omits_last_line_ending` is set. Its count has to be digits, which may have spaces around them. It has to equal the number of lines, readable or not, that aren't blank, headers or trailers. Otherwise the run stops, even for an empty file.

## Limits
**Wrong dates and slips.** There are no corrections. A record that's in the book stays as it was sent, and no command undoes a `settle`.
- A representment that's misdated after its deadline is voided, and its corrected copy is a duplicate. One record that's misdated far ahead also lets `settle` take any date up to its own.
- A chargeback that's misdated within the days of the holiday list opens its case, so move `holidays_from` forward each year.
- Only one representment stands in a case. Between two of one date, the order of the files decides.
- A ruling that's passed over leaves no date, so it doesn't protect the result from an opposite ruling that's dated before it. A ruling on the wrong transaction can't be withdrawn.
- A ruling can be overturned on its own date, so that a slip can be put right. Running the slip again therefore overturns a correction of the same date.

**Damaged files.**
- A delimited file that's cut short can go unnoticed, and so can a fixed-width one with no `trailer`. That happens if it's cut at the end of a line, or with `omits_last_line_ending`, even partway along one. Nor is a missing line noticed in such a file.
- Only the last trailer's count is compared. So a file that has lost one line and gained another passes, and so does a file of batches with running counts that's cut after a batch.
- A digit that has changed to another isn't noticed. A fixed-width amount whose last digit has become a space is read as a smaller one.
- A second header in a delimited file is reported, and not obeyed. The rows after it are read by the first header's columns.
- A note in a damaged row can be merged. If the row is cut short before its closing quote, has the wrong number of cells or follows a stray quote, its lines may be read one by one. One that reads as a record is then merged, though the run exits with 1.
- Without `trust_quotes`, an ordinary address can be held back until the file is mended, depending on its numbers and the columns around it. With it, two stray quotes can hide a record, which is then neither merged nor reported.
- The guess can miss a small piece of a record inside a quoted cell or a header. No record is looked for in the unused columns of a fixed-width line of the right length.

**Running it.**
- With no book.json, `merge` starts a new book without a warning.
- A run keeps the lock until its report has been read, so piping it into another command that changes the book can wait for ever.
- The book and the files are held in memory. A million records take about 5 seconds and 1.4 GB, and the other commands take about 2 seconds on a million cases.

## What's proved
`stet prove` shows that each rule in this section holds for every input. The proofs are about calls that finish, and it's only tested that none panics. It's also only tested that the command line and the files' records reach the book, that each command prints the right rows, and that its exit code is passed on.

**The book.** These hold for every book, and every record that's added to it:
- The total disputed amount is the sum of the open cases. An accepted chargeback of either cycle adds exactly its amount, and an accepted representment takes exactly its own out of that total, or out of what's won if its case is settled. No other record moves money.
- No case has more in dispute than was charged back, or less than nothing.
- A record is a duplicate exactly when a case's history has one with the same acquirer, reference, cycle and amount. It then changes nothing, whatever its date and transaction.
- A case moves forward one cycle at a time, and a second chargeback only follows a representment that stands. A case's next step is always accepted, unless it's a duplicate, is late, is dated before what it answers, or is for more.
- A representment on a case, unless it's a duplicate, is voided exactly when it's dated after the deadline.
- The deadline that a case opens with is the set number of business days after the chargeback. Those are Monday to Friday, apart from the settings' holidays.
- No case opens with a chargeback dated before `holidays_from`, or a deadline after `holidays_through`. A new transaction's chargeback, unless it's a duplicate, opens its case if its date and its deadline are within those days.
- A record that's accepted or voided is kept in its case with exactly the acquirer, reference, amount and date that it came with. Nothing else in that case changes, apart from a note of what's taken back, and no other case does.

**Settling and rulings.**
- Every cent that was charged back is in exactly one place: in dispute, won, or given back to the acquirer.
- Settling wins exactly the unanswered parts in dispute whose deadline is on or before its date. No record or ruling wins one.
- A ruling moves exactly the second chargebacks of the cases that it names. No record or settling decides one. The result that was entered last stands, and the same result again changes nothing.
- No ruling overturns one with a later date.
- Settling is refused exactly when its date is after every record, and a ruling exactly when one of its cases has no second chargeback by its date, or has the opposite result standing from a later one. The book is then as it was.
- What's been won, taken back or ruled is only ever added to a case's history, with its date and its amount at the time.
- For the same deadlines, settling and rulings never change whether a record is accepted, a duplicate, voided or rejected. But settling can stop a later extension, and an answer that needed it is then voided.

**Extensions.**
- No case's deadline is ever earlier than the one that it opened with. No record, settling or ruling changes either of those.
- An extension sets the deadline of exactly the cases that it names. Nothing else in them changes, no other case does, and no money moves.
- It's refused exactly when a transaction has no case, or the date is one of the four kinds listed under `extend`. The book is then as it was.
- Even after an extension, a representment that stands is in time, a voided one is late, and no case was settled on a date before its deadline.

**The files.** Cutting a file into lines, finding its header, reading a row's fields and passing the results on are only tested. So are the guess about whether a note hides a record, which makes even a sound row unreadable, and the setting that turns it off. For the lines after any header, these are proved:
- A line that's a record by itself is read as that record, once. But if it's inside a quoted cell of a valid row, it's listed as unreadable instead.
- The text of a note isn't merged as a record. That's only proved for a row that's valid, or would be with its line ending, and has no stray quote before it.
- No line is passed over. Each is read or listed as unreadable, unless it's blank, begins like a header or a trailer, or is part of a quoted row of several lines. Such a row is read or listed under its first line.
- Every record from a fixed-width file is what its own line says.
- No record comes from a fixed-width line of another length than `line_length`. Even a header or a trailer is unreadable if it has more than blanks after that byte.
- A last line with no line ending is never read as a record, unless the settings allow it, and nor is any line of a valid row that it ends. If it isn't blank, it's listed, or the run stops for want of a trailer.
- With a `trailer`, a file is read exactly when its last line that isn't blank is a finished trailer with the right count. A file that passes is refused once any one record's line is taken out. Cutting the count out of its columns is only tested, and so is that a refused file stops the whole run.

**Saving.** That a command saves the book that it changed, and keeps the lock until then, is only tested. These are proved:
- What's written for a book has exactly its cases and total, and a book that loads has exactly its file's. That a saved book is never refused is only tested.
- Only `merge`, `settle`, `ruling` and `extend` change a file. Each takes the lock before it reads the book, and saves once, after its report has been written.
- Each holds its folder open, and only saves to a name that it has read in that same open folder.
- They only succeed if that save did. `merge` then gives exit code 1 if it has a rejected record or an unreadable line to report, and 0 if not.

## What's only tested
`stet test --scripts` runs the tests, which try some inputs and not all.
- **The settings and the reports.** The tests cover reading the settings, handing each record to the book, and what each report says. The book and the report are compared with a plain model on generated records, over several days. So are the amounts that are won, ruled and due, with settling, rulings and extensions between the records.
- **Generated notes and names.** In a valid file, each row is read exactly as it was sent, or is reported. With `trust_quotes`, it's only reported if it has several lines and one is a record by itself. An accent in a fixed-width line doesn't change its amount, whether it's padded by bytes or by characters.
- **Damaged files.** With a `trailer`, a file that's cut at any byte before that ends, or has lost any of its records, leaves the book as it was. Without one, and without `trust_quotes`, files are given stray quotes, changed bytes and damaged line endings. Each record is then read or its line is reported, within the limits above.
- **Simulated races and failures.** Every record reaches the book once, in the same order whichever file is read fastest, and the total adds up after every step. Two runs at once lose nothing. A kill, a power cut or a failing disk leaves the old book or the new one. Whenever its folder is replaced, a run changes only the book that it read, or neither.

The program also checks book.json every time that it loads it. The book is refused and left alone if its total is wrong, two cases share a record, or a case has a cycle, a date or an amount that the rules above don't allow. Its deadlines aren't counted again.

## Finding your way
Start at src/main.stet, which has a function for each command. src/feeds.stet turns a file into records, src/books.stet and src/cases.stet decide what becomes of them, and src/book_folder.stet saves the book. A module's tests are beside it, each command's are in src/commands/, and the scripts in test/ run the built program. NOTES.md has the rules that must always hold, and the finer ones.
