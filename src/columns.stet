// Reads the columns that a record needs from a CSV file, which may also have the office's own.
import csv
import system

// What `trim_cells` takes off a heading.
const spaces = ascii_set(" \t")

const shared_headings = csv.Options {
  header_rules: csv.HeaderRules { duplicate_names: :first },
  max_row_bytes: system.no_limit,
}

// Like `csv.decode`, but the columns that aren't read may share a heading.
pub fn decode<T: csv.Csv + Owned>(text: Str, records: csv.RecordOptions) -> List<T> {
  var header = csv.reader(text, ',')
  _ = header.next()
  for name in csv.column_names<T>() {
    if header.row.count(heading => heading.trim_chars(spaces) == name) > 1 {
      fail csv.ParseError { line: header.line, kind: :duplicate_column }
    }
  }

  // `decode_with` is slower, so it's kept for the files that need it.
  csv.decode<T>(text, ',', records) catch csv.ParseError { kind: :duplicate_column, .. } {
    csv.decode_with<T>(text, shared_headings, records: records)
  }
}
