// The rules for headings, tried through both readers.
import sim
import unicode
import ./helpers { header }
import ./listings
import ./skim { parsed, skimmed }

// Every character that can't be seen, and every special space.
const unseen_chars: List<Char> = list_unseen_chars()

fn list_unseen_chars() -> List<Char> {
  var chars = List<Char>()
  for code in 0x80..0xe_1000 {
    c = Char.of(u32(code)) else continue
    if c.is_space() or unicode.is_default_ignorable(c) { chars.push(c) }
  }

  chars
}

const neutral_result = "2020-01-01,Ayr,Bath,1,0,yes"

test "no character that can't be seen changes the column that a heading names" {
  plain = parsed(header + neutral_result)
  for c in unseen_chars {
    inner = if c.is_space() { "" } else { "{c}" }
    headings = header.trim().split(',').map(name => "{c} {name[..2]}{inner}{name[2..]} {c}")
    file = "{headings.join(",")}\n{neutral_result}"
    expect parsed(file) == plain and skimmed(file, 200) == plain
  }
}

test "a header is read as it looks, after any number of byte order marks" (marks: u8, turn: u8) {
  unseen: List<Text> = ["", "", " ", "\u{a0}", "\u{200b}", "\u{feff}", "\u{2060}\u{3000}"]
  quote = each("", "\"")
  rows = [
    header.trim()
      .split(',')
      .map(name => "{quote}{sim.one_of(unseen)}{name}{sim.one_of(unseen)}{quote}"),
    neutral_result.split(',').map(cell => "{cell}"),
  ]
  lines = rows.map(row => (row[turn % 6..] + row[..turn % 6]).join(","))
  file = "\u{feff}".repeat(marks % 5) + each("", "\n") + lines.join("\n")
  expect parsed(file) == parsed(header + neutral_result)
  if skimmed(file) is some(history) { expect parsed(file) == history }
}

test "headings that only differ in what can't be seen are one column given twice" {
  again = each("neutral\u{a0}", "\u{feff}date", "ho\u{200b}me")
  file = "{header.trim()},{again}\n{neutral_result},1"
  expect skimmed(file) is none
  expect listings.parse(file) fails csv.ParseError { line: 1, kind: :duplicate_column }
}

test "a heading that looks different is just another column" {
  heading = each("nuetral", "neu tral", "neu\u{a0}tral", "neutral?", "neutrál", "home_ſcore")
  file = header.replace("neutral", heading) + neutral_result
  at_home = parsed(header + neutral_result.replace("yes", "no"))
  expect parsed(file) == at_home and skimmed(file) == at_home
}
