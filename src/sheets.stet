// Reads the CSV files that staff keep in a spreadsheet.
import csv

pub data Invalid { message: Text }

// Passes each row to `visit`, and adds the line's number to its failure. A spreadsheet that's set
// up for Brazil saves semicolons and decimal commas, so those are accepted together.
pub fn each_row<T: csv.Csv + Owned>(bytes: [u8], visit: fn(T) fails Invalid) {
  text = bytes.utf8() else fail Invalid { message: "it isn't UTF-8, so save it as CSV UTF-8" }
  separator = csv.guess_separator(text)
  options = csv.RecordOptions {
    trim_cells: true,
    unescape_formulas: true,
    decimal_mark: if separator == ';' { :comma } else { :point },
  }

  var reader = csv.named_reader(text, separator) catch e { fail Invalid { message: "{e}" } }
  for column in csv.column_names<T>() {
    if not reader.names.any(name => name.trim() == column) {
      fail Invalid { message: "it has no column named {column}" }
    }
  }

  while reader.next() catch e { fail Invalid { message: "{e}" } } {
    if reader.row.all(cell => cell.is_blank()) { continue }
    row = reader.decode<T>(options) catch e { fail Invalid { message: "{e}" } }
    visit(row) catch e {
      fail Invalid { message: "{e.message}, on line {reader.line}" }
    }
  }
}
