// Reads a results file of the usual shape quickly, a piece at a time. It gives up on anything else,
// such as a quoted cell or a mistake, and leaves that file to listings.stet.
import io
import masks
import time
import unicode
import ./elo { Outcome }
import ./history { History }
import ./ledger { Ledger, Side }
import ./listings

data Unusual {}

pub fn read(path: Path, first_month: time.Month) -> History? {
  // Any failure is left for the general reader to report. So is a pipe, which can't be read twice.
  {
    if io.stat(path)?.kind != :file { return none }
    file = io.open(path)
    file.fail_if_changed(
      () => read_pieces(1 << 15, first_month, (at, edit into) => file.read_at(at, edit into))
    )
  } catch _ {
    none
  }
}

// The buffer has this many bytes to spare, so that a whole vector can be loaded from any cell.
const padding = 64

// `read_at` fills its buffer from an offset, unless the file ends first, and returns the count.
fn read_pieces<E>(
  piece_size: Size,
  first_month: time.Month,
  read_at: fn(Int, edit [u8]) -> Int fails E,
) -> History? fails E {
  var reader = Reader { ledger: Ledger.new(first_month) }
  var buffer = List.filled(piece_size + padding, u8(0)), at = 0
  loop {
    count = read_at(at, edit buffer[..piece_size])
    is_last = count < piece_size
    if is_last {
      if buffer[..count].ends_with("\r") { return none }
      buffer[count] = '\n'
    }

    size = try buffer[..count + Int(is_last)].find_last('\n')
    reader.add_lines(buffer, size + 1) catch Unusual(_) { return none }
    if is_last { return (take reader.ledger).finish() }
    at += size + 1
  }
}

data Columns {
  count: Size,
  date: Size,
  home: Size,
  away: Size,
  home_score: Size,
  away_score: Size,
  neutral: Size?,
}

fn Columns.of(header: Str) -> Columns? {
  names = header.trim_prefix("\u{feff}")
    .split(',')
    .map(name => name.trim_chars(ascii_set(" \t\r")).lower_ascii())
  if names.any(name => name != name.trim()) or Set.of(names).size < names.size { return none }
  Columns {
    count: names.size,
    date: try names.find("date"),
    home: try names.find("home"),
    away: try names.find("away"),
    home_score: try names.find("home_score"),
    away_score: try names.find("away_score"),
    neutral: names.find("neutral"),
  }
}

// A team's cell that has been seen before. Longer ones are looked up in the ledger each time.
data KnownName {
  bytes: [u8; 32] = [0; 32],
  size: Int = -1,
  side: Side = Side { team: 0, spelling: 0 },
}

const slot_bits = 13

type Reader {
  ledger: Ledger,
  columns: Columns? = none,
  cell_starts: List<u32> = [],
  date_bytes: (u64, u16)? = none,  // The ledger's date, as it's written.
  // For each hash, the latest name that had it. A name's position is its spelling's number.
  slots: List<u32> = List.filled(1 << slot_bits, 0),
  names: List<KnownName> = [KnownName {}],
}

// The buffer's first `size` bytes are whole lines.
simd fn Reader.add_lines(edit self, buffer: [u8], size: Size) {
  text = buffer[..size].utf8() else fail Unusual {}
  var starts = replace(edit @cell_starts, []), first: Size = 0
  var lines = find_cells(buffer, size, edit starts)
  if @columns is none {
    header = Columns.of(text.cut('\n').0) else fail Unusual {}
    (@columns, first, lines) = (header, header.count, lines - 1)
  }

  columns = @columns else panic("the header has been read")
  while starts[first] < size {
    lines -= 1
    if buffer[starts[first]] is '\n' | '\r' {
      first += 1
      continue
    }

    if first + columns.count >= starts.size { fail Unusual {} }
    next_line = starts[first + columns.count]
    if buffer[next_line - 1] != '\n' { fail Unusual {} }

    // For now, the last cell stops short of any CR.
    starts[first + columns.count] = next_line - u32(buffer[next_line - 2] == '\r')
    @add_row(buffer, starts[first..], columns)
    first += columns.count
    starts[first] = next_line
  }

  // Otherwise short lines were taken for one row.
  if lines != 0 { fail Unusual {} }
  @cell_starts = starts
}

// Lists where each cell starts, and then `size`. Returns the number of lines.
inline fn find_cells(buffer: [u8], size: Size, edit starts: List<u32>) -> Int {
  var count: Size = 1, lines = 0, after_return: u64 = 0
  for at in 0..size by 64 {
    block = buffer[at..at + 64]
    inside = u64.max_value() >> max(at + 64 - size, 0)
    feeds = masks.bitmask_x64(k => block[k] == '\n') & inside
    returns = masks.bitmask_x64(k => block[k] == '\r') & inside
    quotes = masks.bitmask_x64(k => block[k] == '"') & inside
    if (quotes | (((returns <<% 1) | after_return) & ~feeds)) != 0 { fail Unusual {} }
    after_return = returns >> 63
    lines += feeds.count_ones()

    // Writing a fixed number, and counting only the real ones, avoids a branch that's hard to
    // predict.
    var ends = feeds | (masks.bitmask_x64(k => block[k] == ',') & inside), next = count
    if starts.size < count + 72 { starts.grow_to(count + 256, 0) }
    count += ends.count_ones()
    base = u32(at + 1)
    while ends != 0 {
      edit dozen = starts[next..next + 12]
      for k in 0..12 {
        dozen[k] = base + u32(masks.first_set_bit(ends))
        ends = masks.clear_first_set_bit(ends)
      }

      next += 12
    }
  }

  starts.truncate(count)
  lines
}

inline fn cell(buffer: [u8], starts: [u32], column: Size) -> [u8] {
  buffer[Int(starts[column])..Int(starts[column + 1]) - 1]
}

inline fn Reader.add_row(edit self, buffer: [u8], starts: [u32], columns: Columns) {
  @set_date(cell(buffer, starts, columns.date))
  home = @side(cell(buffer, starts, columns.home).size, buffer[Int(starts[columns.home])..])
  away = @side(cell(buffer, starts, columns.away).size, buffer[Int(starts[columns.away])..])
  if home.team == away.team { fail Unusual {} }

  is_neutral = columns.neutral is some(column) and read_neutral(cell(buffer, starts, column))
  home_score = cell(buffer, starts, columns.home_score)
  away_score = cell(buffer, starts, columns.away_score)
  if home_score.is_empty() and away_score.is_empty() {
    @ledger.add_fixture(home, away, is_neutral)
  } else {
    @ledger.add_result(
      home,
      away,
      is_neutral,
      Outcome.of(read_score(home_score), read_score(away_score)),
    )
  }
}

inline fn Reader.set_date(edit self, text: [u8]) {
  if text.size != 10 { fail Unusual {} }
  bytes = (text.load_le64(0), text.load_le16(8))
  if @date_bytes != bytes {
    @ledger.set_date(time.Date.parse(text) else fail Unusual {})
    @date_bytes = bytes
  }
}

// The team that's named by the first `size` bytes of `rest`.
inline fn Reader.side(edit self, size: Size, rest: [u8]) -> Side {
  if size == 0 or size > 32 { return @enroll(rest[..size]) }
  bytes = rest[..32]
  spare_bits = 8 * max(8 - size, 0)
  head = bytes.load_le64(0) <<% spare_bits
  tail = bytes.load_le64(max(size - 8, 0)) <<% spare_bits
  slot = Int(((head ^ tail.rotate_left(29)) *% 0x9e37_79b9_7f4a_7c15) >> (64 - slot_bits))
  known = @names[@slots[slot]]
  same_bytes = masks.bitmask_x32(k => bytes[k] != known.bytes[k]).trailing_zeros()
  if known.size == size and same_bytes >= size { known.side } else { @learn(bytes[..size], slot) }
}

fn Reader.learn(edit self, text: [u8], slot: Size) -> Side {
  var known = KnownName { size: text.size, side: @enroll(text) }
  known.bytes[..text.size].copy_from(text)
  @names.grow_to(Int(known.side.spelling) + 1, KnownName {})
  @names[known.side.spelling] = known
  @slots[slot] = known.side.spelling
  known.side
}

fn Reader.enroll(edit self, text: [u8]) -> Side {
  name = unicode.trim(text.utf8() else fail Unusual {})
  if name.is_empty() { fail Unusual {} }
  @ledger.enroll(name)
}

inline fn read_neutral(text: [u8]) -> Bool {
  not text.is_empty() and (listings.read_flag(text) else fail Unusual {})
}

inline fn read_score(text: [u8]) -> u16 {
  if text.size == 1 and text[0].is_digit() { return u16(text[0] - '0') }
  if text.size > 5 or text.starts_with("0") { fail Unusual {} }
  u16.of(text.to_u64() else fail Unusual {}) else fail Unusual {}
}
