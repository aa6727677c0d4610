// Reads the settings and the book from their folder, and saves the book safely.
part of main

// The ways in which `merge` differs from the other commands that save.
table SavingCommand | may_start_book: Bool | retry: Str {
  merge             | true                 | "merge these files again"
  other             | false                | "run this command again"
}

const no_book = "there's no book.json in that folder"

// Every command that saves does so here. `change` edits the book, and returns the report.
fn change_book<E>(
  take folder: HeldFolder,
  command: SavingCommand,
  change: fn(edit Book) -> Text fails E,
) {
  // Running a command again finds nothing new, so a lost report couldn't be made a second time.
  claim before io.Folder.save(_, _, _, _, _) { io.write_stdout returned _ }

  // The book is read under the lock, and replaced in one step. A run only succeeds if it's saved.
  claim before load_book(_) { io.Folder.lock returned _ }
  claim io.Folder.save.calls.size <= 1
  claim if succeeds { io.Folder.save returned _ }
  claim never uses files except [files.read, io.Folder.lock, io.Folder.save]

  _lock = folder.handle.lock()
  place = folder.into_book_place()
  var book = load_book(() => place.folder.read(place.name)) else {
    if not command.may_start_book { fail Problem { message: no_book } }
    Book()
  }

  text = change(edit book)
  io.write_stdout(text) catch e {
    fail Problem { message: "the report was lost, so the book is unchanged: {e}" }
  }

  place.folder.save(place.name, book_file.encode(book)) catch e {
    fail Problem { message: "the book may not be saved, so {command.retry}: {e}" }
  }
}

fn load_settings(folder: HeldFolder) -> Settings {
  settings_file.decode(folder.handle.read(folder.find("settings.json"))) catch json.Error(e) {
    fail Problem { message: "settings.json: {e}" }
  }
}

fn load_book(read_file: fn() -> List<u8> fails io.Error) -> Book? {
  contents = read_file() catch io.Error { reason: :missing, .. } { return none }
  book_file.decode(contents) catch e {
    fail Problem { message: "book.json is damaged: {e.reason}" }
  }
}

fn load_existing_book(read_file: fn() -> List<u8> fails io.Error) -> Book {
  load_book(read_file) else fail Problem { message: no_book }
}

// FOLDER, held open. A link may be repointed or a folder moved during a run, so a command that
// saves doesn't go by its path again.
data HeldFolder { path: Path, handle: io.Folder }

fn HeldFolder.open(path: Path) -> HeldFolder {
  HeldFolder { path, handle: io.Folder.open_to_edit("{path}/") }
}

// Returns the file's path below the folder, without links, since an open folder follows none.
// They're followed by way of FOLDER's path, so that has to lead here still.
fn HeldFolder.find(self, name: Str) -> Text {
  target = @follow_links(name) catch e { fail @handle.error(name, e.reason) }
  if io.stat(@path) is some(now) and @handle.stat() is some(held) and now.is_same_file(held) {
    return target
  }

  fail Problem { message: "the folder was replaced during the run, so no book has changed" }
}

fn HeldFolder.follow_links(self, name: Str) -> Text {
  file_details.resolve_inside_text(@path, name, :follow) catch io.Error { reason: :missing, .. } {
    // It's a link to nothing, as book.json may be before the first merge.
    target = system.decode_file_name(file_details.link_target_in(@handle, name))
    file_details.resolve_inside_text(@path, target, :follow)
  }
}

// A name in an open folder, which stays the same place whatever is moved around it.
data Place { folder: io.Folder, name: Text }

fn HeldFolder.into_book_place(take self) -> Place {
  target = @find("book.json")
  match target.cut_last('/') {
    (subfolder, some(name)) => Place { folder: @handle.subfolder(subfolder), name }
    (name, none) => Place { folder: take @handle, name }
  }
}
