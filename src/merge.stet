// Reads many files at once into one book. Each file has a reader task, which offers its records one
// at a time to the task that owns the book. The owner waits until it has an offer from every reader
// that isn't done, and takes the earliest, so the result never depends on which file is read first.
import error
import tasks
import time { Date }
import server/mailbox
import ./feeds { BadLine, Feed, Row }
import ./records { Outcome, Record }

// `file` is the file's position among those that were merged.
pub data Decision { file: Int, row: Row, outcome: Outcome }

pub data Merged {
  decisions: List<Decision>,       // In the order in which they were made.
  bad_lines: List<List<BadLine>>,  // For each file.
}

data Offer { file: Int, row: Row }
type Message = offer(Offer) | done
data Received {}

shared port Inbox = mailbox.Mailbox<Message, Received>

// Calls `read_feed` for all the files at once, and `add_to_book` for one record at a time. If any
// file can't be read, this fails before it has added anything.
pub fn merge<E>(
  file_count: Size,
  read_feed: concurrent fn(Int) -> Feed fails E,
  add_to_book: fn(Record) -> Outcome,
) -> Merged {
  with Inbox = mailbox.new() {
    (decisions, bad_lines) = tasks.all(
      () => take_offers(file_count, add_to_book),
      () => tasks.map_index(file_count, file => offer_rows(file, read_feed(file))),
    )

    Merged { decisions, bad_lines }
  }
}

// On one day, a chargeback comes before its representment. Ties go to the earlier file.
fn turn(file: Int, row: Row) -> (Date, Int, Int) {
  (row.record.entry.date, row.record.cycle.step, file)
}

// Returns the file's bad lines, once the owner has taken all of its records.
fn offer_rows(file: Int, take feed: Feed) -> List<BadLine> {
  Feed { rows, bad_lines } = take feed
  for row in take rows.sorted_by(row => turn(file, row)) { send(:offer(Offer { file, row })) }
  send(:done)
  bad_lines
}

fn send(take message: Message) { _ = mailbox.call(Inbox, message) }

data Waiting { ticket: mailbox.Ticket, offer: Offer }

fn comes_before(a: Waiting, b: Waiting) -> Bool {
  turn(a.offer.file, a.offer.row) < turn(b.offer.file, b.offer.row)
}

fn take_offers(file_count: Size, add_to_book: fn(Record) -> Outcome) -> List<Decision> {
  var readers = file_count, waiting = Heap<Waiting>(), decisions = List<Decision>()
  loop {
    while waiting.size < readers {
      (ticket, message) = mailbox.receive(Inbox) else fail error.other("the merge was canceled")
      match take message {
        :offer(offer) => waiting.push(Waiting { ticket, offer }, comes_before)
        :done => {
          readers -= 1
          Inbox.reply(ticket, Received {})
        }
      }
    }

    Waiting { ticket, offer: Offer { file, row } } = waiting.pop(comes_before) else return decisions
    outcome = add_to_book(row.record)
    decisions.push(Decision { file, row, outcome })
    Inbox.reply(ticket, Received {})  // Only now does that reader offer its next record.
  }
}
