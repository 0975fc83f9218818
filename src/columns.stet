// Reads the columns that a record needs from a CSV file, which may also have the office's own.
import csv
import system

// Like `csv.decode`, but the columns that aren't read may share a heading.
pub fn decode<T: csv.Csv + Owned>(text: Str, records: csv.RecordOptions) -> List<T> {
  var header = csv.reader(text, ',')
  _ = header.next()
  for name in csv.column_names<T>() {
    // The library would match a heading with spaces around it too.
    if header.row.count(heading => heading.trim_chars(spaces) == name) > 1 {
      fail csv.ParseError { line: header.line, kind: :duplicate_column }
    }
  }

  options = csv.Options {
    header_rules: csv.HeaderRules { duplicate_names: :first },
    max_row_bytes: system.no_limit,
  }

  csv.decode_with<T>(text, options, records: records)
}

const spaces = ascii_set(" \t")
