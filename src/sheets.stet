// Reads the CSV files that staff keep in a spreadsheet.
import cli
import csv
import io

pub data Invalid { message: Text }
pub data Refused { message: Text }  // This one names the file too.

pub fn Invalid.in_file(self, file: cli.File) -> Refused {
  Refused { message: "{file.text()}: {@message}" }
}

pub fn read<T: Owned>(file: cli.File, parse: fn([u8]) -> T fails Invalid) -> T {
  bytes = io.reader(file.path()).read_all()
  parse(bytes) catch e { fail e.in_file(file) }
}

// A file that will be saved again can't have other columns, since they'd be lost.
pub type OtherColumns = ignored | refused

// Passes each row to `visit`, and adds the line's number to its failure. A spreadsheet that's set
// up for Brazil saves semicolons and decimal commas, so those are accepted together.
pub fn each_row<T: csv.Csv + Owned>(
  bytes: [u8],
  others: OtherColumns = :ignored,
  visit: fn(T) fails Invalid,
) {
  text = bytes.utf8() else fail Invalid { message: "it isn't UTF-8, so save it as CSV UTF-8" }
  separator = separator_of<T>(text)
  options = csv.RecordOptions {
    trim_cells: true,
    unescape_formulas: true,
    decimal_mark: if separator == ';' { :comma } else { :point },
  }

  var reader = read_header<T>(text, separator, others)
  while reader.next() catch e { fail Invalid { message: "{e}" } } {
    if reader.row.all(cell => cell.is_blank()) { continue }
    row = reader.decode<T>(options) catch e { fail Invalid { message: "{e}" } }
    visit(row) catch e {
      fail Invalid { message: "{e.message}, on line {reader.line}" }
    }
  }
}

// Whether `each_row` would accept the header, whatever the rows hold.
pub fn has_header<T: csv.Csv>(bytes: [u8], others: OtherColumns) -> Bool {
  text = bytes.utf8_lossy()
  _ = read_header<T>(text, separator_of<T>(text), others) catch _ { return false }
  true
}

fn read_header<T: csv.Csv>(
  text: Str,
  separator: csv.Separator,
  others: OtherColumns,
) -> csv.Reader {
  reader = csv.named_reader(text, separator) catch e { fail Invalid { message: "{e}" } }
  if missing_column<T>(reader.names) is some(column) {
    fail Invalid { message: "it has no column named {column}" }
  }

  columns = csv.column_names<T>()
  if others is :refused and reader.names.size > columns.size {
    fail Invalid { message: "it may only have the columns {columns.join(", ")}" }
  }

  reader
}

// The header decides, since names in the rows can mislead a guess. A guess only serves to say
// what's wrong with a header.
fn separator_of<T: csv.Csv>(text: Str) -> csv.Separator {
  separators: List<csv.Separator> = [',', ';', '\t', '|']
  for separator in separators {
    reader = csv.named_reader(text, separator) catch _ { continue }
    if missing_column<T>(reader.names) is none { return separator }
  }

  csv.guess_separator(text)
}

fn missing_column<T: csv.Csv>(names: [Text]) -> Text? {
  for column in csv.column_names<T>() {
    if not names.any(name => name.trim() == column) { return column }
  }

  none
}
