// Decides which column each heading of the results file names.
import csv
import ./visible

// No column that's read has a space in its name, so only the spaces around a heading matter.
pub fn column_name(heading: Str) -> Text { visible.look_of(heading).lower_ascii() }

// The CSV reader refuses two columns of one name, even if neither is read. So if any are alike, the
// columns that aren't `wanted` get numbers, and only a wanted one can be refused for that.
fn column_names(headings: [Text], wanted: [Text]) -> List<Text> {
  var names = headings.map(column_name)
  if Set.of(names).size == names.size { return names }
  for at, edit name in names {
    if not wanted.has(name) { name = column_name("{at} {headings[at]}") }
  }

  names
}

// Returns the header line with each column's name in place of its heading. One that's blank or
// isn't CSV is left as it is, for the reader to skip or refuse.
//
// It has to be a line again, since that's the only way to give a csv.LineReader its names.
// csv.Reader can rename its columns, but by then it has refused headings that are alike.
pub fn as_column_names(header: Str, wanted: [Text]) -> Text {
  rows = csv.rows(header, ',') catch csv.ParseError(_) { return header }
  headings = rows.first() else return header
  var writer = csv.Writer.for_programs(',')
  writer.write_row(column_names(headings, wanted))
  writer.take_text()
}
