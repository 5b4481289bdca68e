// The text that commands print.

import ./catalog { Entry }
import ./faults { Fault, Faults, Item }
import ./page { Content, Slot }
import ./pager
import ./records { Pages }

pub fn listing_line(entry: Entry) -> Text {
  // It's the identifier, a tab, text that can't end the line or control a terminal, and a newline.
  spec label = "{entry.id}\t"
  claim result.starts_with(label) and result.size > label.size and result.ends_with("\n")
  claim every at in label.size..result.size - 1 { is_printable(result.bytes[at]) }

  "{entry.id}\t{on_one_line(entry.description)}\n"
}

// It isn't one of ASCII's control characters, such as a newline, a tab or an escape.
spec fn is_printable(byte: u8) -> Bool { byte >= 0x20 and byte != 0x7f }

// Failed reads come first, then damaged pages and entries, and last the header and the journal.
pub fn each_fault_line(faults: Faults, handle: fn(LogLine)) {
  for item, fault in faults {
    if fault is :unreadable(_) { handle(fault_line(item, fault)) }
  }

  var is_incomplete = false
  for item, fault in faults {
    if fault is :damaged and item is not :header | :journal {
      handle(fault_line(item, fault))
      is_incomplete = true
    }
  }

  if faults.has(:header) {
    handle(fault_line(:header, :damaged))
  } else if is_incomplete {
    handle("the listing is incomplete")
  }

  if faults.has(:journal) { handle(fault_line(:journal, :damaged)) }
}

fn fault_line(item: Item, fault: Fault) -> LogLine {
  match (item, fault) {
    (:record(id) | :parts(id), :unreadable(failed)) => "entry {id} is left out, as {failed}"
    (_, :unreadable(failed)) => "{failed}"
    (:header, :damaged) => "{pager.Error.damaged_page(0)}"
    (:journal, :damaged) => "{pager.Error.damaged_journal}"
    (:page(number), :damaged) => "page {number} is damaged, so any entries on it are left out"
    (:record(id), :damaged) =>
      "entry {id} is left out, as the record that it forwards to is damaged"
    (:parts(id), :damaged) => "entry {id} is left out, as part of its description is damaged"
  }
}

// A line for each page, and one below it for each of its slots.
pub fn layout(pages: Pages) -> Text {
  var text = ""
  for number, found in pages {
    text.add("page {number}: {byte_count(found.free_space())} free\n")
    for index, slot in found.slots { text.add("  {number}:{index} {summary(slot)}\n") }
  }

  text
}

fn summary(slot: Slot) -> Text {
  match slot {
    :vacant => "vacant"
    :entry(content) => "entry, {content_summary(content)}"
    :forward(target) => "forwards to {target}"
    :moved(home, content) => "moved from {home}, {content_summary(content)}"
    :part(part) => "part {Int(part.position) + 1} of {part.home}, {byte_count(part.bytes.size)}"
    :deleted => "deleted"
  }
}

fn content_summary(content: Content) -> Text {
  match content {
    :short(description) => byte_count(description.size)
    :long(index) => "in {index.parts.size.with_noun("part", "parts")}"
  }
}

fn byte_count(size: Int) -> Text { size.with_noun("byte", "bytes") }

// Escapes whatever could pass for another line of a listing, or control the terminal.
fn on_one_line(description: Str) -> Text {
  claim every byte in result.bytes { is_printable(byte) }

  var line = ""
  for char in description.chars {
    match char {
      '\\' => line.add(`\\`)
      '\n' => line.add(`\n`)
      '\t' => line.add(`\t`)
      _ if char.is_unsafe_to_print() => line.add("\\u{Int(char).hex(4)}")
      else => line.push_char(char)
    }
  }

  line
}

test on_one_line {
  "5 € proof"       => "5 € proof"
  "cent\n2:9\tdime" => `cent\n2:9\tdime`
  `a\n`             => `a\\n`
  "\r"              => `\u000d`
}

// The ranges are Unicode's control characters, and its two separators of lines.
test "every control character is escaped" {
  for code in 0..=0x2029 {
    if code is not 0..=0x1f | 0x7f..=0x9f | 0x2028 | 0x2029 { continue }
    char = Char.of(u32(code)) else panic("these are all characters")
    if char is not '\n' | '\t' { expect on_one_line("a{char}b") == "a\\u{code.hex(4)}b" }
  }
}
