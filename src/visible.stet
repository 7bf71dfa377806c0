// Decides what can be seen. Text that's pasted from a web page or saved by a spreadsheet often has
// characters that can't, and the desk would have no way to find them, so names and headings ignore
// them.
import unicode

// A space counts as seen, since it parts words. A zero-width space and a byte order mark don't.
pub inline fn can_be_seen(c: Char) -> Bool { not unicode.is_default_ignorable(c) }

// The text as it looks: just the characters that can be seen, with no space at either end.
pub fn look_of(text: Str) -> Text {
  var seen = ""
  for c in text.chars {
    if can_be_seen(c) { seen.push_char(c) }
  }

  unicode.trim(seen)
}

expect look_of("\u{feff} St\u{200b} Ives\u{a0}") == "St Ives"
