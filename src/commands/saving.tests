// Tests of how the book is loaded and saved, which is the same for every command that changes it.
import file_details
import io
import sim
import server/scenarios {
  check_all_or_nothing, check_concurrent, read_file, run_command, start_command, write_file,
}
import /src/helpers { example_settings }
import /src/main { book_with_second_chargebacks, expect_refused, with_book, with_tool }

// One run of each command that saves. Each changes `book_with_second_chargebacks`.
fn saving_command() -> Str {
  each(
    "merge book northbank-2 PAC3 PAC4",
    "settle book 2027-01-20",
    "ruling book 2027-01-21 won T2 T3",
    "extend book 2027-01-23 T1 T2",
  )
}

// PAC3 opens a case that the book doesn't have, and PAC4 answers it late.
fn with_book_to_change(scene: fn()) {
  with_book(book_with_second_chargebacks, () => {
    write_file("PAC3", "450T8        R8        20270104000000006000\nTRL1\n")
    write_file("PAC4", "205T8        R8        20270120000000006000\nTRL1\n")
    scene()
  })
}

// Runs `scene` with each command that saves, and with a merge that starts a book.
fn with_each_save(scene: fn(Str)) {
  if each(true, false) {
    with_book_to_change(() => scene(saving_command()))
  } else {
    with_tool(() => scene("merge book northbank-1"))
  }
}

test "if the report is lost, the book isn't saved" with scenarios {
  with_each_save(command => {
    book = read_file("book/book.json")
    process = start_command(command)
    process.close_output()
    expect process.wait_for_exit(1m) == 2
    expect read_file("book/book.json") == book
  })
}

test "if the save fails, the message says what to run again" with scenarios {
  (command, retry) = each(
    ("merge book northbank-2", "merge these files again"),
    ("settle book 2027-01-20", "run this command again"),
  )
  with_book(book_with_second_chargebacks, () => {
    scenarios.main_host().edit_disk(disk => disk.free_bytes = 0)
    run = run_command(command)
    expect run.exit_code == 2
    expect run.stderr.starts_with("chargebacks: the book may not be saved, so {retry}: ")
  })
}

test "whatever fails, the book is the old one or the new one" with scenarios {
  set_time_limit(120s)
  with_each_save(command => check_all_or_nothing(command))
}

test "two commands at once act as if one ran after the other" with scenarios {
  set_time_limit(120s)
  other = each(
    "merge book northbank-2",
    "settle book 2027-01-21",
    "ruling book 2027-01-22 lost T2",
    "extend book 2027-01-25 T1 T4",
    "due book",
  )
  with_book_to_change(() => check_concurrent(saving_command(), other))
}

test "they take turns too when there's no book yet" with scenarios {
  other = each("merge book PAC1", "merge book northbank-1", "show book")
  with_tool(() => check_concurrent("merge book northbank-1", other))
}

test "a damaged book is left alone" with scenarios {
  with_book(`{"disputed_cents":"5","cases":{}}`, () => {
    expect_refused(
      "merge book PAC1",
      "book.json is damaged: the total isn't the sum of the open cases",
    )
  })
}

test "only merge starts a book, and nothing uses a damaged one" with scenarios {
  command = each(
    "due book",
    "settle book 2027-01-20",
    "ruling book 2027-01-21 won T2",
    "extend book 2027-01-23 T1",
  )
  with_tool(() => {
    expect_refused(command, "there's no book.json in that folder")

    write_file("book/book.json", book_with_second_chargebacks.replace("31050", "31051"))
    expect_refused(command, "book.json is damaged: the total isn't the sum of the open cases")
  })
}

test "the settings and the book may be links to files in their folder" with scenarios {
  target: Path = if each(true, false) { "2027.json" } else { "years/2027.json" }
  with_tool(() => {
    io.make_folders("book/years")
    io.rename("book/settings.json", "book/years/settings.json")
    file_details.make_symlink("years/settings.json", "book/settings.json")
    file_details.make_symlink(target, "book/book.json")
    expect run_command("merge book northbank-1").exit_code == 0
    expect run_command("extend book 2027-01-23 T1").exit_code == 0
    expect run_command("due book").stdout.contains("T1  2027-01-23")
    expect file_details.link_target("book/book.json").ends_with("2027.json")
  })
}

type Replacement = link_is_repointed | folders_are_swapped

// Makes `book` lead to the folder `other`. The one that it led to is then `first`.
fn replace_folder(how: Replacement) {
  match how {
    :link_is_repointed => {
      file_details.make_symlink("other", "next")
      io.rename("next", "book")
    }
    :folders_are_swapped => {
      io.rename("book", "first")
      io.rename("other", "book")
    }
  }
}

// Returns what `command` makes of a book in a folder that nothing disturbs.
fn book_after(command: Str, settings: [u8], book: [u8]) -> List<u8> {
  write_file("alone/settings.json", settings)
  write_file("alone/book.json", book)
  expect run_command(command.replace("book", "alone")).exit_code == 0
  io.read("alone/book.json")
}

test "whenever its folder is replaced, a run changes only the book that it read, or neither"
    with scenarios {
  command = saving_command()
  how = each(Replacement.all)
  operation = each(1..=40)
  other_settings = example_settings.replace(`"response_days": 10`, `"response_days": 5`)
  first_book = book_with_second_chargebacks
  other_book = first_book.replace("T10", "T11")
  with_book_to_change(() => {
    write_file("other/settings.json", other_settings)
    write_file("other/book.json", other_book)
    if how is :link_is_repointed {
      io.rename("book", "first")
      file_details.make_symlink("first", "book")
    }

    first_changed = book_after(command, example_settings, first_book)
    other_changed = book_after(command, other_settings, other_book)
    (run, replaced) = sim.pause_at_file_operation(
      operation,
      1m,
      () => run_command(command),
      _ => replace_folder(how),
    )

    if operation == 40 { expect replaced is none }  // So no operation was left out.
    if replaced is none { return }

    (first, other) = (io.read("first/book.json"), io.read("book/book.json"))
    if run.exit_code == 0 {
      expect (first == first_changed and other == other_book)
        or (first == first_book and other == other_changed)
    } else {
      expect run.exit_code == 2 and first == first_book and other == other_book
    }
  })
}
