// A vector of 16-bit lanes, and its arithmetic. That wraps, so callers prove that their sums fit.

pub const width = 32
pub type Row = [i16; width]

pub inline fn plus(a: Row, b: Row) -> Row {
  claim every k in 0..width { result[k] == a[k] +% b[k] }

  var row: Row = [0; width]
  for k in 0..width { row[k] = a[k] +% b[k] }
  row
}

pub inline fn minus(a: Row, b: Row) -> Row {
  claim every k in 0..width { result[k] == a[k] -% b[k] }

  var row: Row = [0; width]
  for k in 0..width { row[k] = a[k] -% b[k] }
  row
}

pub inline fn with_bits_of(a: Row, b: Row) -> Row {
  claim every k in 0..width { u16.wrap(result[k]) >= max(u16.wrap(a[k]), u16.wrap(b[k])) }
  claim every k in 0..width { (result[k] < 0) == (a[k] < 0 or b[k] < 0) }

  var row: Row = [0; width]
  for k in 0..width { row[k] = a[k] | b[k] }
  row
}
