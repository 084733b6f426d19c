// Reads the CSV files that the security team keeps by hand.
import csv

pub data BadCsv { reason: Text }

// Passes `accept` each row, and the line where it begins. Columns are found by name, and others are
// ignored, as are the spaces around a cell.
pub fn each_row<T: csv.Csv + Owned>(text: Str, accept: fn(T, Int) fails BadCsv) {
  {
    var rows = csv.named_reader(text, ',')
    check_header(rows.names, csv.column_names<T>())
    while rows.next() {
      accept(rows.decode<T>(csv.RecordOptions { trim_cells: true }), rows.line)
    }
  } catch e {
    match e {
      csv.ParseError(error) => fail BadCsv { reason: "{error}" }
      csv.RecordError(error) => fail BadCsv { reason: "{error}" }
      BadCsv(error) => fail error
    }
  }
}

pub fn bad_row(line: Int, problem: Str) -> BadCsv { BadCsv { reason: "line {line}: {problem}" } }

// Rows would show a wrong header too, but a lone row with no header leaves none. An empty file has
// no names, and no rows.
fn check_header(names: [Text], columns: [Text]) {
  for column in columns {
    if not names.is_empty() and not names.any(name => name.trim() == column) {
      fail BadCsv { reason: "the header has no column {column}" }
    }
  }
}
