# Chargeback Feed Merger

Reads several acquirers' daily chargeback files at once into one case book, keyed by card transaction. It tells a second-cycle chargeback from a duplicate, voids representments that are dated after their deadline, and reports what became of every record.

## Running it
`stet build` writes the program to tmp/main. A book lives in a folder, beside its settings.json:

    cp -r example/book tmp/book
    tmp/main merge tmp/book example/inbox/*0105*   # the first day's three files
    tmp/main merge tmp/book example/inbox/*0120*   # a later day's
    tmp/main show tmp/book T1001                   # one case's history
    tmp/main show tmp/book                         # every case, and the total

`merge` prints its report, and then saves book.json in the folder. The report lists new cases, new cycles, duplicates, voided representments, rejected records and unreadable lines, each with its file and line. It's safe to merge a file again.

| Exit code | Meaning |
|-|-|
| 0 | All is well. There may be duplicates and voided representments. |
| 1 | Some lines were rejected or unreadable, and the rest were saved. For `show`, a transaction has no case. |
| 2 | The run stopped, and standard error says why. The book is as it was, unless the save itself failed: then it's the old one or the new one. |

The book and the files are held in memory. A million records take about 5 seconds and 1.3 GB.

## Settings
[example/book/settings.json](example/book/settings.json) has three layouts to start from. `response_days` is the number of business days in which a chargeback may be answered, and `holidays` lists the weekdays that don't count. Each of the `acquirers` has:

| Key | Meaning |
|-|-|
| `name` | Its name in the book. Keep it the same, since duplicates are found within one name. |
| `file_prefix` | How its files' names begin. |
| `layout` | `delimited`, with a `separator` and the header's name for each column. Or `fixed_width`, with each column's first and last byte, counted from 1, `skip_prefixes` for header and trailer lines, and `line_length`, the bytes in a full line. That's optional, but it's the surest way to notice a missing line ending. |
| `dates` | A pattern with YYYY, MM and DD, such as `DD.MM.YYYY`. |
| `amounts` | `point` (1234.50), `comma` (1234,50) or `cents` (123450). |
| `cycles` | Its codes for `chargeback`, `representment` and `second_chargeback`. |
| `omits_last_line_ending` | Set it to true if its files end without one. Otherwise such a line is taken to be cut short, and is reported as unreadable. |

## What's proved
These hold for every book, and every record that's added to it:
- The total disputed amount is the sum of the open cases. A chargeback of either cycle adds exactly its amount, a representment takes out exactly its own, and nothing else moves money.
- No case has more in dispute than was charged back, or less than nothing.
- A record is a duplicate exactly when one like it is already in a case's history, and it then changes nothing. That "like it" means the same acquirer, reference, cycle and amount is only tested.
- A case moves forward one cycle at a time, a second chargeback only follows a representment that stands, and a fair next step is always accepted.
- A representment on a case, unless it's a duplicate, is voided exactly when it's dated after the deadline.
- The deadline is the set number of business days after the chargeback. Which days are weekends and holidays is only tested.
- Adding a record takes nothing out of any history, and touches no other transaction's case.

It's also proved that `merge` saves the book only after its report has been written.

## What's tested, or checked at run time
- **Tested:** reading the settings and layouts, the report's contents, and saving and loading. The book is compared with a plain model on generated records.
- **Tested in simulation:** every record reaches the book once, in the same order whichever file is read fastest, and the total adds up after every step. Two runs at once lose nothing. A kill, a power cut or a failing disk leaves the old book or the new one.
- **Checked on every load:** a book.json whose total is wrong, or whose cases break the rules above, is refused and left alone. Its deadlines aren't counted again.

NOTES.md has the open questions about the spec, and the finer rules.
