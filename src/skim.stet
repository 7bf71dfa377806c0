// Reads a results file of the usual shape quickly, in pieces on every core. It gives up on anything
// else, such as a quoted cell or a mistake, and leaves that file to listings.stet.
import cores
import io
import masks
import time
import unicode
import ./elo { Outcome }
import ./headings
import ./history { History }
import ./ledger { Ledger, Side }
import ./listings
import ./team_names

data Unusual {}

pub fn read(path: Path, first_month: time.Month) -> History? {
  // Any failure is left for the general reader to report. So is a pipe, which can't be read twice.
  {
    if io.stat(path)?.kind != :file { return none }
    file = io.open(path)
    file.fail_if_changed(() => {
      cuts = Cuts { file_size: file.size(), piece_size: 60_000, overlap: 4000 }
      read_pieces(cuts, first_month, (at, edit into) => file.read_at(at, edit into))
    })
  } catch _ {
    none
  }
}

// A piece has each line that follows one of its line feeds. Its last may run on into the overlap.
data Cuts { file_size: Size, piece_size: Size, overlap: Size }

// `read_at` fills its buffer from an offset, unless the file ends first, and returns the count.
fn read_pieces(
  cuts: Cuts,
  first_month: time.Month,
  read_at: concurrent fn(Int, edit [u8]) -> Int fails io.Error,
) -> History {
  columns = Columns.of(cuts.load(0, read_at)) else fail Unusual {}
  cores
    .fold(
      List.filled_by(cuts.file_size.ceil_div(cuts.piece_size), i => i * cuts.piece_size),
      :in_order,
      Ledger.new(first_month),
      at => Piece.of(cuts.load(at, read_at), min(cuts.piece_size, cuts.file_size - at), columns),
      (edit ledger, take piece) => piece.add_to(edit ledger),
    )
    .finish()
}

// A buffer has this many bytes to spare, so that a whole vector can be loaded from any cell.
const padding = 65

// The end of the file is given a line feed.
fn Cuts.load(
  self,
  at: Int,
  read_at: concurrent fn(Int, edit [u8]) -> Int fails io.Error,
) -> List<u8> {
  size = min(@piece_size + @overlap, @file_size - at)
  var buffer = List.filled(size + padding, u8(0))

  // Asking for one more byte shows whether the file is the size that it claimed.
  is_last = at + size == @file_size
  if read_at(at, edit buffer[..size + 1]) != size + Int(not is_last) { fail Unusual {} }
  if is_last {
    if buffer[..size].ends_with("\r") { fail Unusual {} }
    buffer[size] = '\n'
  }

  buffer
}

data Columns {
  count: Size,
  date: Size,
  home: Size,
  away: Size,
  home_score: Size,
  away_score: Size,
  neutral: Size?,
}

// Byte order marks needn't be skipped. They can't be seen, so column_name drops them from the first
// heading. They'd only matter before a quotation mark or a blank line, and it gives up on those.
fn Columns.of(buffer: [u8]) -> Columns? {
  line = try buffer[..try buffer.find('\n')].utf8()
  header = line.trim_suffix("\r")
  names = header.split(',').map(headings.column_name)
  if header.has('"') or header.has('\r') or Set.of(names).size < names.size { return none }
  Columns {
    count: names.size,
    date: try names.find("date"),
    home: try names.find("home"),
    away: try names.find("away"),
    home_score: try names.find("home_score"),
    away_score: try names.find("away_score"),
    neutral: names.find("neutral"),
  }
}

// `home` and `away` are positions in Piece.names. A fixture has no outcome.
data Row { home: u16, away: u16, is_neutral: Bool, begins_date: Bool, outcome: Outcome? }

// A name may be listed more than once. There's a date for each row that begins one.
data Piece { names: List<Text> = [], dates: List<time.Date> = [], rows: List<Row> = [] }

fn Piece.of(buffer: [u8], size: Size, columns: Columns) -> Piece {
  start = 1 + (buffer[..size].find('\n') else return Piece {})
  end = 1 + size + (buffer[size..].find('\n') else fail Unusual {})
  var reader = Reader {}
  reader.add_lines(buffer[start..], end - start, columns)
  take reader.piece
}

fn Piece.add_to(self, edit ledger: Ledger) {
  var sides = List<Side>(), dates_used: Size = 0
  for name in @names { sides.push(ledger.enroll(name)) }
  for row in @rows {
    if row.begins_date {
      ledger.set_date(@dates[dates_used])
      dates_used += 1
    }

    (home, away) = (sides[row.home], sides[row.away])
    if home.team == away.team { fail Unusual {} }
    if row.outcome is some(outcome) {
      ledger.add_result(home, away, row.is_neutral, outcome)
    } else {
      ledger.add_fixture(home, away, row.is_neutral)
    }
  }
}

// A team's cell that has been seen before.
data KnownName { start: u16 = 0, size: u16 = 0, number: u16 = 0 }

const slot_bits = 10

data Reader {
  piece: Piece = Piece {},
  date_bytes: (u64, u16)? = none,  // The latest date, as it's written.
  // For each hash, the latest two names that had it.
  slots: List<[KnownName; 2]> = List.filled(1 << slot_bits, [KnownName {}; 2]),
}

// The buffer's first `size` bytes are whole lines.
simd fn Reader.add_lines(edit self, buffer: [u8], size: Size, columns: Columns) {
  require size + padding <= u16.max_value()

  if buffer[..size].utf8() is none { fail Unusual {} }
  var starts = List<u16>(), first: Size = 0
  var lines = find_cells(buffer, size, edit starts)
  @piece.rows.reserve_exact(lines)
  while starts[first] < size {
    lines -= 1
    if buffer[starts[first]] is '\n' | '\r' {
      first += 1
      continue
    }

    if first + columns.count >= starts.size { fail Unusual {} }
    next_line = starts[first + columns.count]
    if buffer[next_line - 1] != '\n' { fail Unusual {} }

    // For now, the last cell stops short of any CR.
    starts[first + columns.count] = next_line - u16(buffer[next_line - 2] == '\r')
    @add_row(buffer, starts[first..], columns)
    first += columns.count
    starts[first] = next_line
  }

  // Otherwise short lines were taken for one row.
  if lines != 0 { fail Unusual {} }
}

// Lists where each cell starts, and then `size`. Returns the number of lines.
inline fn find_cells(buffer: [u8], size: Size, edit starts: List<u16>) -> Int {
  var count: Size = 1, lines = 0, after_return: u64 = 0
  for at in 0..size by 64 {
    block = buffer[at..at + 64]
    inside = u64.max_value() >> max(at + 64 - size, 0)
    feeds = masks.bitmask_x64(k => block[k] == '\n') & inside
    returns = masks.bitmask_x64(k => block[k] == '\r') & inside
    quotes = masks.bitmask_x64(k => block[k] == '"') & inside
    if (quotes | (((returns <<% 1) | after_return) & ~feeds)) != 0 { fail Unusual {} }
    after_return = returns >> 63
    lines += feeds.count_ones()

    // Writing a fixed number, and counting only the real ones, avoids a branch that's hard to
    // predict.
    var ends = feeds | (masks.bitmask_x64(k => block[k] == ',') & inside), next = count
    if starts.size < count + 72 { starts.grow_to(count + 256, 0) }
    count += ends.count_ones()
    base = u16(at + 1)
    while ends != 0 {
      edit dozen = starts[next..next + 12]
      for k in 0..12 {
        dozen[k] = base + u16(masks.first_set_bit(ends))
        ends = masks.clear_first_set_bit(ends)
      }

      next += 12
    }
  }

  starts.truncate(count)
  lines
}

inline fn cell(buffer: [u8], starts: [u16], column: Size) -> [u8] {
  buffer[Int(starts[column])..Int(starts[column + 1]) - 1]
}

inline fn Reader.add_row(edit self, buffer: [u8], starts: [u16], columns: Columns) {
  begins_date = @add_date(cell(buffer, starts, columns.date))
  home = @add_name(buffer, starts[columns.home], cell(buffer, starts, columns.home).size)
  away = @add_name(buffer, starts[columns.away], cell(buffer, starts, columns.away).size)
  is_neutral = columns.neutral is some(column) and read_neutral(cell(buffer, starts, column))
  home_score = cell(buffer, starts, columns.home_score)
  away_score = cell(buffer, starts, columns.away_score)
  outcome: Outcome? = if home_score.is_empty() and away_score.is_empty() {
    none
  } else {
    Outcome.of(read_score(home_score), read_score(away_score))
  }

  @piece.rows.push(Row { home, away, is_neutral, begins_date, outcome })
}

// Returns whether it differs from the last row's.
inline fn Reader.add_date(edit self, text: [u8]) -> Bool {
  if text.size != 10 { fail Unusual {} }
  bytes = (text.load_le64(0), text.load_le16(8))
  if @date_bytes == bytes { return false }
  @piece.dates.push(time.Date.parse(text) else fail Unusual {})
  @date_bytes = bytes
  true
}

// Returns the name's position in the piece.
inline fn Reader.add_name(edit self, buffer: [u8], start: u16, size: Size) -> u16 {
  at = Int(start)
  if size == 0 or size > 32 { return @add_new_name(buffer[at..at + size]) }
  bytes = buffer[at..at + 32]
  spare_bits = 8 * max(8 - size, 0)
  head = bytes.load_le64(0) <<% spare_bits
  tail = bytes.load_le64(max(size - 8, 0)) <<% spare_bits
  slot = Int(((head ^ tail.rotate_left(29)) *% 0x9e37_79b9_7f4a_7c15) >> (64 - slot_bits))
  for known in @slots[slot] {
    earlier = buffer[Int(known.start)..Int(known.start) + 32]
    same_bytes = masks.bitmask_x32(k => bytes[k] != earlier[k]).trailing_zeros()
    if known.size == size and same_bytes >= size { return known.number }
  }

  number = @add_new_name(bytes[..size])
  @slots[slot] = [KnownName { start, size: u16(size), number }, @slots[slot][0]]
  number
}

fn Reader.add_new_name(edit self, text: [u8]) -> u16 {
  name = unicode.trim(text.utf8() else fail Unusual {})
  if not team_names.has_letter_or_digit(name) { fail Unusual {} }
  @piece.names.push(name)
  u16(@piece.names.size - 1)
}

inline fn read_neutral(text: [u8]) -> Bool {
  not text.is_empty() and (listings.read_flag(text) else fail Unusual {})
}

inline fn read_score(text: [u8]) -> u16 {
  if text.size == 1 and text[0].is_digit() { return u16(text[0] - '0') }
  if text.size > 5 or text.starts_with("0") { fail Unusual {} }
  u16.of(text.to_u64() else fail Unusual {}) else fail Unusual {}
}
