// The text that commands print.

import ./catalog { Entry }

// A line for each entry, with its identifier, a tab and its description.
pub fn listing(entries: [Entry]) -> Text {
  var text = ""
  for entry in entries { text.add("{entry.id}\t{on_one_line(entry.description)}\n") }
  text
}

// Escapes whatever could pass for another line of a listing, or control the terminal.
fn on_one_line(description: Str) -> Text {
  var line = ""
  for char in description.chars {
    match char {
      '\\' => line.add(`\\`)
      '\n' => line.add(`\n`)
      '\t' => line.add(`\t`)
      _ if char.is_unsafe_to_print() => line.add("\\u{Int(char).hex(4)}")
      else => line.push_char(char)
    }
  }

  line
}

test on_one_line {
  "5 € proof"       => "5 € proof"
  "cent\n2:9\tdime" => `cent\n2:9\tdime`
  `a\n`             => `a\\n`
  "\r"              => `\u000d`
}
