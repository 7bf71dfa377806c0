// Decides what is a name, and which spellings are one team.
import unicode
import ./visible { can_be_seen }

// Two names are one team if they have the same key.
pub fn key(name: Str) -> Text {
  is_simple = name.is_ascii() and not name.contains("  ")
  unicode.name_key(if is_simple { name } else { simplified(name)[..] })
}

// Whether there's nothing to see in it.
pub fn is_blank(name: Str) -> Bool { visible.look_of(name).is_empty() }

// A name with neither is a ditto mark, a dash or the like. Some scripts' numerals aren't decimal.
pub fn has_letter_or_digit(name: Str) -> Bool {
  if name.bytes.any(byte => byte.is_letter() or byte.is_digit()) { return true }
  name.chars.any(c => {
    is_numeral = unicode.category(c) is :decimal_number | :letter_number | :other_number
    (is_numeral or unicode.is_letter(c)) and can_be_seen(c)
  })
}

const dot_above = '\u{307}'

// Leaves out what can't be seen, and has one kind of apostrophe, and one space for a run of any
// kinds.
//
// Turkish pairs i with İ and ı with I, where other languages pair i with I. A name doesn't say
// which language it's in, so all four are one letter.
fn simplified(name: Str) -> Text {
  var plain = ""
  for c in unicode.nfd(name).chars {
    if not can_be_seen(c) { continue }
    if c == dot_above and (plain.ends_with("i") or plain.ends_with("I")) { continue }
    if c == ' ' or (c.is_space() and Int(c) >= 0x80) {
      if not plain.ends_with(" ") { plain.push(' ') }
    } else {
      plain.push_char(if c == 'ı' { 'i' } else if c is '‘' | '’' { '\'' } else { c })
    }
  }

  plain
}
