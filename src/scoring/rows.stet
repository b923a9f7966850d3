// Reads the rows of a CSV file as a spreadsheet or a script would write it.
pub module

import csv
import system

// What's wrong with a file.
pub data Malformed { message: Text }

// What `trim_cells` takes off each cell and each heading.
const padding = ascii_set(" \t")

// A column that's scored. Its heading is its name with any padding.
data Column { name: Text, heading: Text, position: Size }

// A header that has all the scored columns. Its lines include any blank ones above it.
data Header { columns: List<Column>, width: Size, line_count: Size }

// Passes each row to `handle`, with its line number. Only `Row`'s own columns matter. The others
// may share a name, or hold text that isn't UTF-8, and a row with nothing in its own is skipped.
pub fn for_each_row<Row: csv.Csv + Owned>(file: [u8], handle: fn(Row, Int) fails Malformed)
    fails Malformed {
  text = as_text(file)
  lines = text.lines()
  header = read_header<Row>(lines) else return

  var reader = header.bare_reader()
  for line in lines[header.line_count..] {
    if ends_row(edit reader, line) and not header.is_empty_row(reader.row) {
      handle(decode<Row>(reader, header.columns), reader.line)
    }
  }

  end_file(edit reader)
}

fn as_text(file: [u8]) -> Text {
  if file is [0xff, 0xfe, ..] | [0xfe, 0xff, ..] {
    fail Malformed { message: "it's UTF-16, and has to be saved as UTF-8" }
  }

  file.utf8_lossy()
}

// Returns none if a column is missing from a file that has no rows, since the caller has its own
// words for an empty file.
fn read_header<Row: csv.Csv + Owned>(lines: [Str]) -> Header? {
  var reader = new_reader(), line_count = 0
  while reader.names.is_empty() and line_count < lines.size {
    _ = ends_row(edit reader, lines[line_count])
    line_count += 1
  }

  names = csv.column_names<Row>()
  for name in names { refuse_repeat(reader.names, name) }

  columns = names.filter_map(name => find_column(reader.names, name))
  if columns.size < names.size {
    refuse_missing_column<Row>(edit reader, lines[line_count..], columns)
    return none
  }

  Header { columns, width: reader.names.size, line_count }
}

// `trim` takes off line breaks and form feeds as well as padding. So a heading with one of those
// around the name isn't the column, but does repeat it. That's kept on purpose: the two can look
// alike in a spreadsheet, and the values might be under either.
fn refuse_repeat(headings: [Text], name: Str) {
  if headings.count(heading => heading.trim() == name) > 1 {
    fail Malformed { message: "two columns are named {name}" }
  }
}

fn find_column(headings: [Text], name: Str) -> Column? {
  position = try headings.find_where(heading => heading.trim_chars(padding) == name)
  Column { name, heading: headings[position], position }
}

// The refusal is the CSV library's, which names any heading that may be misspelled. It only gives
// that when it's asked to decode a row, so this fails at the first one, even if that's empty.
fn refuse_missing_column<Row: csv.Csv + Owned>(
  edit reader: csv.LineReader,
  lines: [Str],
  columns: [Column],
) {
  for line in lines {
    if ends_row(edit reader, line) { _ = decode<Row>(reader, columns) }
  }

  end_file(edit reader)
}

// `decode` goes over every heading again for each row, so the rows are read under a header that has
// only the scored columns' names. It ends on the same line as the file's, to keep the line numbers.
fn Header.bare_reader(self) -> csv.LineReader {
  var bare = ""
  for position in 0..@width {
    if position > 0 { bare.push(',') }
    if @columns.first_where(column => column.position == position) is some(scored) {
      bare.add(scored.name)
    }
  }

  var reader = new_reader()
  for _ in 1..@line_count { _ = reader.add_line("") }
  _ = reader.add_line(bare)
  reader
}

fn Header.is_empty_row(self, row: [Text]) -> Bool {
  @columns.all(column => row[column.position].trim_chars(padding).is_empty())
}

fn new_reader() -> csv.LineReader {
  csv.named_line_reader_with(csv.Options {
    header_rules: csv.HeaderRules { duplicate_names: :first },
    max_row_bytes: system.no_limit,
  })
}

// Gives the reader a line, and returns true if it then holds a whole row.
fn ends_row(edit reader: csv.LineReader, line: Str) -> Bool {
  match reader.add_line(line) {
    :row => true
    :need_input => false
    :invalid(kind) => fail not_csv(kind, reader.error_line())
  }
}

fn end_file(edit reader: csv.LineReader) {
  if reader.end() is :invalid(kind) { fail not_csv(kind, reader.error_line()) }
}

fn not_csv(kind: csv.ErrorKind, line: Int) -> Malformed {
  error = csv.ParseError { line, kind }
  Malformed { message: "{error}" }
}

// A refusal gives the column's heading as the file has it.
fn decode<Row: csv.Csv + Owned>(reader: csv.LineReader, columns: [Column]) -> Row {
  reader.decode<Row>(csv.RecordOptions { trim_cells: true }) catch e {
    heading = columns.first_where(column => column.name == e.column)?.heading else e.column
    as_written = csv.RecordError { ..e, column: heading }
    fail Malformed { message: "{as_written}" }
  }
}
