import sim { always }
import ./books { Book }
import ./calendar { Calendar }
import ./helpers { date, record }
import ./model { Model, Sample }

// The book is behind a port here, so that `always` can watch it.
shared type WatchedBook { book: Book = Book() }

fn WatchedBook.add(edit self, sent: Record) -> Outcome {
  @book.add(sent, Calendar(5, [], date("2027-01-01"), date("2027-12-31")))
}

fn WatchedBook.settle(edit self, day: Date) fails books.FilesNotIn { _ = @book.settle(day) }

fn WatchedBook.snapshot(self) -> Book { @book }

shared port Watched = WatchedBook { add, settle, snapshot }

with Watched = WatchedBook {}

fn total_is_sum_of_open_cases() -> Bool {
  book = Watched.snapshot()
  open = book.cases.values().filter(case => case.is_open())
  book.disputed_cents == open.sum(case => case.disputed_cents())
}

fn feed_of(sent: [Record]) -> Feed {
  Feed { rows: List.filled_by(sent.size, at => Row { line: at + 1, record: sent[at] }) }
}

// Each file takes a different time to read in each run.
fn merge_at_any_speed(files: [List<Record>]) -> Merged {
  merge(
    files.size,
    file => {
      _ = tasks.sleep(1s * Sim.below(3))
      feed_of(files[file])
    },
    sent => Watched.add(sent),
  )
}

test "the total always adds up, and the fastest reader gains nothing" {
  files: List<List<Record>> = [
    [record("T1", :second_chargeback, "R1", 300, 7), record("T2", :representment, "R2", 900, 12)],
    [record("T1", :representment, "R1", 500, 4), record("T2", :chargeback, "R2", 900, 4)],
    [],
    [record("T2", :chargeback, "R2", 900, 4), record("T1", :chargeback, "R1", 500, 4)],
  ]

  merged = always(total_is_sum_of_open_cases, () => simulate(() => merge_at_any_speed(files)))

  expect merged.decisions.map(decision => (decision.file, decision.row.line))
    == [(1, 2), (3, 1), (3, 2), (1, 1), (0, 1), (0, 2)]
  expect merged.decisions.map(decision => decision.outcome)
    is [:new_case, :duplicate(_), :new_case, :new_cycle, :new_cycle, :voided(_)]
  expect Watched.snapshot().disputed_cents == 1200
}

test "the total adds up too as late files reach a settled case" {
  _ = merge_at_any_speed([
    [record("T1", :chargeback, "R1", 500, 4), record("T2", :chargeback, "R2", 900, 11)],
  ])
  Watched.settle(date("2027-01-11"))

  files: List<List<Record>> = [
    [record("T1", :second_chargeback, "R1", 200, 12)],
    [record("T1", :representment, "R1", 300, 11)],
  ]
  merged = always(total_is_sum_of_open_cases, () => simulate(() => merge_at_any_speed(files)))
  expect merged.decisions.map(decision => decision.outcome) == [:taken_back, :new_cycle]
  expect Watched.snapshot().disputed_cents == 1100 and Watched.snapshot().won_cents() == 200
}

fn records_of(files: [List<Sample>]) -> List<List<Record>> {
  files.map(samples => samples.map(sample => sample.record()))
}

test "a merge takes every record once, as a plain sort would" (samples: List<List<Sample>>) {
  files = records_of(samples)
  in_order = files.flat_map(file => copy file).sorted_by(sent => (sent.entry.date, Int(sent.cycle)))
  var model = Model {}
  for sent in in_order { _ = model.add(sent) }

  merged = always(total_is_sum_of_open_cases, () => merge_at_any_speed(files))
  expect merged.decisions.map(decision => decision.row.record) == in_order
  expect Watched.snapshot().disputed_cents == model.disputed_cents()
}

test "merging the same files again changes nothing" (samples: List<List<Sample>>) {
  _ = merge_at_any_speed(records_of(samples))
  once = Watched.snapshot()
  _ = merge_at_any_speed(records_of(samples))
  expect Watched.snapshot() == once
}

test "a file that takes days to arrive loses nobody's records, or their turn" {
  merged = merge(
    2,
    file => {
      _ = tasks.sleep(72h * file)
      feed_of([record("T1", if file == 0 { :representment } else { :chargeback }, "R1", 500, 4)])
    },
    sent => Watched.add(sent),
  )
  expect merged.decisions.map(decision => decision.outcome) == [:new_case, :new_cycle]
}

test "each file's bad lines stay with it, whichever is read first" {
  merged = simulate(
    () => merge(
      3,
      file => {
        _ = tasks.sleep(1s * Sim.below(3))
        Feed { bad_lines: [BadLine { line: file + 1, reason: "it's too short" }] }
      },
      sent => Watched.add(sent),
    )
  )
  expect merged.bad_lines.map(lines => lines.map(bad => bad.line)) == [[1], [2], [3]]
}

test "a chargeback that can't have a deadline is passed on as rejected" {
  var last = record("T1", :chargeback, "R1", 500, 4)
  last.entry.date = date("9999-12-31")
  expect merge_at_any_speed([[last]]).decisions
    is [Decision { outcome: :rejected(:no_deadline), .. }]

  last.entry.date = date("2027-12-31")
  expect merge_at_any_speed([[last]]).decisions
    is [Decision { outcome: :rejected(:past_holidays), .. }]

  last.entry.date = date("2026-12-31")
  expect merge_at_any_speed([[last]]).decisions
    is [Decision { outcome: :rejected(:before_holidays), .. }]
}

data Unreadable {}

test "a file that can't be read stops the merge before it adds anything" {
  bad_file = each(0..3)
  expect simulate(
    () => merge(
      3,
      file => {
        _ = tasks.sleep(1s * Sim.below(3))
        if file == bad_file { fail Unreadable {} }
        feed_of([record("T1", :chargeback, "R1", 500, 4)])
      },
      sent => Watched.add(sent),
    )
  ) fails Unreadable {}
  expect Watched.snapshot() == Book()
}

test "files are read at the same time" {
  started = Clock.monotonic()
  _ = merge(
    10,
    _ => {
      _ = tasks.sleep(1m)
      Feed {}
    },
    sent => Watched.add(sent),
  )
  expect Clock.monotonic() - started < 2m
}
