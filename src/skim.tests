import sim
import ./helpers { Game, header }

// What the quick reader makes of a file, or none if it gives up.
pub fn skimmed(file: [u8], piece_size: Size = 30) -> History? {
  read_pieces(Cuts { file_size: file.size, piece_size, overlap: 120 }, 7, (at, edit into) => {
    piece = file[at..].first_items(into.size)
    into[..piece.size].copy_from(piece)
    piece.size
  }) catch Unusual(_) {
    none
  }
}

// What the general reader makes of a file, or none if it refuses it.
pub fn parsed(file: [u8]) -> History? {
  rows = listings.parse(try file.utf8()) catch _ { return none }
  ledger.history_of(rows, 7)
}

// Some of these have the same hash, and some are too long to be remembered.
fn any_name(team: Int) -> Text {
  sim.one_of([
    "{team}",
    " {team}\u{a0}",
    "\u{200e}{team}",
    "Évry {team}",
    "éVRY {team}",
    "Sporting {team} Wanderers",
    "{team}".pad_start(32, 'x'),
    "{team}".pad_start(33, 'x'),
  ])
}

fn any_file(games: [Game]) -> List<u8> {
  var rows: List<List<Text>> = [
    ["Date", " home", "away", "home_score", "away_score", "", sim.one_of(["neutral", "note"])],
  ]
  for game in games {
    is_played = Sim.below(5) > 0
    rows.push([
      "{game.listing().date}",
      any_name(game.home),
      any_name(game.away()),
      if is_played { "{game.home_score}" } else { "" },
      if is_played { "{game.away_score}" } else { "" },
      "900",
      sim.one_of(["", "yes", "No", "TRUE", "false", "1", "0"]),
    ])
  }

  turn = Sim.below(7)
  var text: Text = sim.one_of(["", "\u{feff}"])
  for i, row in rows {
    text.add((row[turn..] + row[..turn]).join(","))
    if i < games.size or Sim.below(2) == 0 {
      text.add(sim.one_of(["\n", "\r\n", "\n\n", "\r\n\r\n"]))
    }
  }

  text.into_bytes()
}

test "a usual file is read as the general reader reads it" (games: List<Game>, extra: u8) {
  file = any_file(games)
  expect skimmed(file, 1 + 3 * Int(extra)) is some(history) and parsed(file) == history
}

test "a damaged file is left alone, or read as the general reader reads it" (games: [Game; 3]) {
  var file = any_file(games)
  for _ in 0..=Sim.below(2) {
    at = Sim.below(file.size)
    byte = sim.one_of(",\n\r\" \t\u{c}\u{0}0-+.é".bytes)
    match Sim.below(3) {
      0 => file[at] = byte
      1 => file.insert(at + 1, byte)
      else => file.remove(at)
    }
  }

  if skimmed(file) is some(history) { expect parsed(file) == history }
}

test "the quick reader gives up on a row that's unusual or wrong" {
  row = each(
    "2020-01-01,\"Ayr\",Bath,1,0,",
    "2020-01-01,Ayr,Bath\n1,0,",
    "2020-01-01,Ayr,Bath,1,0,,",
    "2020-01-01,Ayr,Bath,1,0,\r",
    "2020-01-01,Ayr\r,Bath,1,0,",
    "2020-01-01,Ayr,AYR,1,0,",
    "2020-01-01,Ayr, ,1,0,",
    "2020-01-01,Ayr,Bath,1,,",
    "2020-01-01,Ayr,Bath,1,65536,",
    "2020-02-30,Ayr,Bath,1,0,",
    "2020-01-01,Ayr,{"x".repeat(200)},1,0,",
  )
  expect skimmed(header + row) is none
}

test "the quick reader gives up on a header that lacks a column or repeats one" {
  expect skimmed(each("", "date,home,away\n", "HOME,{header}")) is none
}

test "rows of empty cells are left alone, or skipped as the general reader skips them" (
  widths: [u8; 3],
) {
  row = "2020-01-01,Ayr,Bath,1,0,\n"
  file = header + widths.map(width => "{",".repeat(width % 8)}\n{row}").join("")
  expect parsed(file) == parsed(header + row.repeat(3))
  if skimmed(file) is some(history) { expect parsed(file) == history }
}
