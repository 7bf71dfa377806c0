// The rules for names, tried through the readers and the ledger that apply them.
import sim
import ./helpers { header, history_of }
import ./listings
import ./skim { parsed, skimmed }

test "neither reader takes a name that has nothing to see" (first: u8, rest: List<u8>) {
  hidden: List<Text> = [" ", "\u{a0}", "\u{ad}", "\u{200b}", "\u{200e}", "\u{feff}"]
  name = ([first] + rest.first_items(9)).map(n => hidden[n % hidden.size]).join("")
  file = header + each("2020-01-01,{name},Ayr,1,0,", "2020-01-01,Ayr,{name},,,")
  expect skimmed(file) is none
  expect listings.parse(file) fails listings.BadRow { problem: :missing_team, .. }
}

// Says whether the readers take the name, and checks that they agree.
fn is_taken_as_a_name(name: Str) -> Bool {
  row = sim.one_of(["2020-01-01,{name},Ayr,1,0,", "2020-01-01,Ayr,{name},,,"])
  history = parsed(header + row)
  expect skimmed(header + row) == history
  history is not none
}

test "a name is taken just if it has a letter or a digit" (signs: [u8; 3]) {
  marks = "”“„\u{3003}\u{2033}'`-?*. \u{301}\u{3164}⚽".char_list()
  [a, b, c] = signs.map(n => "{marks[n % marks.size]}") else panic("there are three")
  expect not is_taken_as_a_name(a + b + c)
  expect is_taken_as_a_name(a + b + sim.one_of(["x", "1860", "Άρης", "Ψ", "東", "٣", "፩", "Ⅻ"]) + c)
}

test "a character from anywhere in Unicode is a name just if it's a letter or a numeral" {
  for code in 0..0x2_0000 by 7 {
    c = Char.of(u32(code)) else continue
    kind = unicode.category(c).label
    expect is_taken_as_a_name("{c}")
      == ((kind.starts_with("L") or kind.starts_with("N")) and not unicode.is_default_ignorable(c))
  }
}

test "a Turkish name in capitals is the same team" {
  (name, in_capitals) = each(("Beşiktaş", "BEŞİKTAŞ"), ("Kasımpaşa", "KASIMPAŞA"))
  history = history_of(["2020-01-01,{name},Ayr,1,0,", "2020-01-08,{in_capitals},Ayr,1,0,"])
  expect history.teams.map(team => team.played) == [2, 2]
}

// The ledger has to count them as one, and the reader has to refuse a match between them.
fn expect_one_team(name: Str, other: Str) {
  history = history_of(["2020-01-01,{name},0,1,0,", "2020-01-08,0,{other},1,0,"])
  expect history.teams.map(team => team.played) == [2, 2]
  expect listings.parse("{header}2020-01-01,{name},{other},1,0,") fails listings.BadRow {
    problem: :plays_itself,
    ..,
  }
}

test "no letter's case makes another team" {
  for code in 0..0x2_0000 {
    letter = Char.of(u32(code)) else continue
    if not (unicode.is_upper(letter) or unicode.is_lower(letter)) { continue }
    name = "1{letter}"  // A few symbols have a case, such as Ⓐ, and aren't names by themselves.
    expect_one_team(name, unicode.upper(name))
    expect_one_team(name, unicode.lower(name))
  }
}

// Small and capital letters, as Turkish, German and Greek pair them.
const letter_pairs: List<(Text, Text)> = [
  ("i", "I"),
  ("i", "İ"),
  ("i", "I\u{307}"),
  ("ı", "I"),
  ("ş", "S\u{327}"),
  ("ß", "SS"),
  ("ς", "Σ"),
]

test "no mix of capitals makes another team" (first: u8, rest: List<u8>) {
  pairs = ([first] + rest).map(n => letter_pairs[n % letter_pairs.size])
  expect_one_team(pairs.map(pair => pair.0).join(""), pairs.map(pair => pair.1).join(""))
}

test "names with different letters, accents or words are different teams" {
  spellings = ["Lida", "Lída", "Lïda", "Liida", "Li da", "Lda", "Lidȧ", "Liḋa", "Lida 2"]
  rows = spellings.map(name => "2020-01-01,{name},Ayr,1,0,")
  expect history_of(rows.map(row => row[..])).teams.size == spellings.size + 1
}

test "a name that was pasted with a hidden character is the same team" {
  pasted = each("St Ives\u{200e}", "St\u{a0}Ives")
  history = history_of(["2020-01-01,St Ives,Ayr,1,0,", "2020-01-08,{pasted},Ayr,1,0,"])
  expect history.teams.map(team => team.played) == [2, 2]
}

test "no character that can't be seen makes another team, wherever it is" {
  for code in 0x80..0xe_1000 {
    hidden = Char.of(u32(code)) else continue
    if hidden.is_space() { expect_one_team("St Ives", "{hidden}St{hidden}Ives{hidden}") }
    if unicode.is_default_ignorable(hidden) {
      expect_one_team("Évry", "{hidden} E{hidden}\u{301}v{hidden}ry {hidden}")
    }
  }
}

// Each list has ways to type one thing. No two lists look alike.
const name_parts: List<List<Text>> = [
  [" ", "  ", "   ", "\u{a0}", " \u{a0}", "\u{2003} ", " \u{200b} "],
  ["'", "‘", "’"],
  ["s", "S"],
  ["é", "É", "e\u{301}"],
  ["e"],
  ["`"],
]

// Two ways to type one part of a name.
data Part { kind: u8, first_way: u8, second_way: u8 }

test "no way to type its spaces and apostrophes makes another team" (parts: List<Part>) {
  var name = "A", other = "A"
  for part in parts {
    ways = name_parts[part.kind % name_parts.size]
    name.add(ways[part.first_way % ways.size])
    other.add(ways[part.second_way % ways.size])
  }

  expect_one_team("{name}z", "{other}z")
}

test "a name with one part changed, left out or doubled is another team" {
  parts = name_parts.map(ways => ways[0])
  middles = [""] + parts + parts[1..].map(part => part + part)
  rows = middles.map(middle => "2020-01-01,A{middle}z,Ayr,1,0,")
  expect history_of(rows.map(row => row[..])).teams.size == middles.size + 1
}
