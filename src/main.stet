// coins CATALOG COMMAND
//
// Reads the command line, calls the catalog and prints its answer. A description is read before the
// catalog is locked, and an answer is printed after it's unlocked, so that one command can be piped
// into another.

must only panic explicitly

import cli
import io
import system
import ./catalog
import ./faults { FailedRead, has_failed_read }
import ./page { Address, Description, TooLong, max_description_size }
import ./pager
import ./records
import ./report
import ./space_map

// Keeps coin descriptions in the folder CATALOG, each under a permanent identifier such as 2:0.
// A description or a note that's left out, or is just -, is read from standard input.
data Options { catalog: cli.File, command: Command }

type Command =
  | init                                     // make an empty catalog
  | add(description: Text?)                  // add an entry, and print its identifier
  | read(id: Address)                        // print an entry's description
  | update(id: Address, description: Text?)  // replace an entry's description
  | append(id: Address, note: Text?)         // add a note to the end of a description
  | delete(id: Address)                      // delete an entry, and retire its identifier
  | shrink                                   // cut the unused pages off the end of the file
  | list                                     // print every entry, one to a line
  | layout                                   // print what each page's slots hold

Options is cli.Cli { catalog as "CATALOG", command as "COMMAND" }

type BadDescription = not_utf8 | no_input | empty | empty_note

BadDescription is Shown {
  fn text(self) -> LogLine {
    match self {
      :not_utf8 => "the description isn't UTF-8"
      :no_input => "no description was given, and standard input is empty"
      :empty => "the description is empty"
      :empty_note => "the note is empty"
    }
  }
}

// The entry was added, so the user still has to learn its identifier.
data UnprintedId { id: Address, cause: io.Error }

UnprintedId is Shown {
  fn text(self) -> LogLine { "added entry {@id}, but couldn't print that: {@cause}" }
}

// The listing has been printed, and its faults have been named.
data FaultyListing { exit_code: u8 } where exit_code > 0

// Exit codes. A wrong command line exits with 2.
const refused: u8 = 1
const damaged: u8 = 3
const io_failed: u8 = 4

// No slip in a script can erase a description, by whatever route its text arrives.
claim before catalog.update(_, _, description) { not description.is_empty() }

fn description_from(argument: Text?) -> Description {
  claim if succeeds {
    if argument is some(word) and word != "-" {
      result.bytes == system.raw_name_bytes(word)
    } else {
      last read_input returned input and result.bytes == input
    }
  }

  given = match argument {
    none | some("-") => read_input()
    some(word) => system.raw_name_bytes(word)
  }

  text = given.utf8() else fail BadDescription.not_utf8
  Description.of(text) else fail TooLong {}
}

fn replacement_from(argument: Text?) -> Description {
  description = description_from(argument)
  if description.is_empty() { fail BadDescription.empty }
  description
}

fn note_from(argument: Text?) -> Description {
  claim if succeeds { not result.is_empty() }

  note = description_from(argument) catch BadDescription.no_input { fail BadDescription.empty_note }
  if note.is_empty() { fail BadDescription.empty_note }
  note
}

// Drops one final newline, as `read` adds one.
fn read_input() -> List<u8> {
  claim if succeeds {
    last io.read_stdin returned input
      and input == if input.last() == '\n' { result + ['\n'] } else { result }
  }

  var input = io.read_stdin(max_description_size + 1) catch io.Error { reason: :too_large, .. } {
    fail TooLong {}
  }

  // Otherwise a failure earlier in a pipeline would pass for a description.
  if input.is_empty() { fail BadDescription.no_input }
  if input.ends_with("\n") { input.pop() }
  input
}

fn print(text: Str) { io.with_stdout(add => add(text)) }

// Each entry's line, once and in order.
spec fn lines_of(entries: [catalog.Entry]) -> [u8] {
  entries.flat_map(entry => report.listing_line(entry).bytes)
}

fn print_listing(listing: catalog.Listing) {
  claim if not fails io.Error(_) { io.printed() == lines_of(listing.entries) }
  claim if succeeds { listing.faults.is_empty() }

  io.with_stdout(add => for entry in listing.entries { add(report.listing_line(entry)) })
  report.each_fault_line(listing.faults, line => Log.line("coins: {line}"))

  if has_failed_read(listing.faults) { fail FaultyListing { exit_code: io_failed } }
  if not listing.faults.is_empty() { fail FaultyListing { exit_code: damaged } }
}

fn run(folder: Path, command: Command) {
  // A command changes only the entry that it names, and one that just looks changes nothing.
  claim before catalog.add(_, _) { command is :add(_) and not catalog.add called }
  claim before catalog.update(_, id, _) { command is :update(named, _) and named == id }
  claim before catalog.append(_, id, _) {
    command is :append(named, _) and named == id and not catalog.append called
  }

  claim before catalog.delete(_, id) { command == :delete(id) }
  claim if command is not :shrink { pager.Pager.shrink never called }
  claim if command is :read(_) | :list | :layout { pager.open_to_write never called }

  // A description goes into the catalog and comes out of it just as it is.
  claim before description_from(argument) {
    command is :add(given) | :update(_, given) | :append(_, given) and given == argument
  }

  claim before catalog.add(_, given) { last description_from(_) returned given }
  claim before catalog.update(_, _, given) { last description_from(_) returned given }
  claim before catalog.append(_, _, given) {
    last description_from(_) returned given and not given.is_empty()
  }

  claim if command is :read(id) and succeeds {
    any catalog.read(_, asked) returned description {
      asked == id and io.printed() == description.bytes + ['\n']
    }
  }

  claim if command is :add(_) and succeeds {
    any catalog.add(_, _) returned id { io.printed() == "{id}\n".bytes }
  }

  claim if command is :shrink and succeeds {
    any catalog.shrink(_) returned size { io.printed() == "{size}\n".bytes }
  }

  claim if command is :update(id, _) and succeeds { catalog.update(_, id, _) returned _ }
  claim if command is :append(id, _) and succeeds { catalog.append(_, id, _) returned _ }
  claim if command is :delete(id) and succeeds { catalog.delete(_, id) returned _ }
  claim if command is :list and succeeds {
    any catalog.list(_) returned listing {
      listing.faults.is_empty() and io.printed() == lines_of(listing.entries)
    }
  }

  match command {
    :init => pager.create(folder)
    :add(description) => {
      id = catalog.add(folder, description_from(description))
      io.write_stdout("{id}\n") catch cause { fail UnprintedId { id, cause } }
    }
    :read(id) => print("{catalog.read(folder, id)}\n")
    :update(id, description) => catalog.update(folder, id, replacement_from(description))
    :append(id, note) => catalog.append(folder, id, note_from(note))
    :delete(id) => catalog.delete(folder, id)
    :shrink => print("{catalog.shrink(folder)}\n")
    :list => print_listing(catalog.list(folder))
    :layout => print(report.layout(catalog.layout(folder)))
  }
}

fn main() -> u8 {
  claim if result == 0 { run never failed }

  options = cli.read<Options>("coins") catch e { return cli.report(e) }
  run(options.catalog.path(), options.command) catch failure {
    exit_code = match failure {
      BadDescription(_) | TooLong(_) | space_map.Full(_) => refused
      records.Error(:no_such_entry(_)) | pager.Error(:no_catalog | :exists) => refused
      records.Error(:broken_pointer(_) | :broken_parts(_)) => damaged
      pager.Error(:unknown_format | :damaged_page(_) | :damaged_journal | :stray_journal) => damaged
      io.Error(_) | FailedRead(_) | pager.Error(:unconfirmed(_)) | UnprintedId(_) => io_failed
      FaultyListing(listing) => return listing.exit_code
    }

    return io.report(exit_code, "coins: {failure}")
  }

  0
}
