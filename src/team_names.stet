// Decides which spellings are one team.
import unicode

// Two names are one team if they have the same key.
pub fn key(name: Str) -> Text {
  unicode.name_key(if name.is_ascii() { name } else { simplified(name)[..] })
}

const dot_above = '\u{307}'

// Turkish pairs i with İ and ı with I, where other languages pair i with I. A name doesn't say
// which language it's in, so all four are one letter.
fn simplified(name: Str) -> Text {
  var plain = ""
  for c in unicode.nfd(name).chars {
    if c == dot_above and (plain.ends_with("i") or plain.ends_with("I")) { continue }
    plain.push_char(if c == 'ı' { 'i' } else { c })
  }

  plain
}
