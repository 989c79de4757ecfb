// Reads the rows of a CSV file that may have been through a spreadsheet.
import csv
import unicode

// `line` is where the mistake is in the file.
pub data Mistake { file: Text, line: Int, message: Text }

// A mistake in a row. `each_row` adds where the row is.
pub data BadRow { message: Text }

// Gives `handle` each row and its line.
pub fn each_row<T: csv.Csv + Owned>(
  file: Str,
  text: Str,
  handle: fn(T, Int) fails BadRow,
  options: csv.RecordOptions = csv.RecordOptions {},
) {
  var line = 1
  {
    tidied = tidy(text, csv.column_names<T>(), options.allow_missing)
    var reader = csv.named_reader(tidied.text, ',')
    for row_line in tidied.lines {
      line = row_line
      if not reader.next() { panic("there's a row for each line number") }
      handle(reader.decode<T>(options), line)
    }
  } catch e {
    fail match e {
      BadRow(bad) => Mistake { file, line, message: bad.message }
      csv.ParseError(bad) => Mistake { file, line: bad.line, message: "{bad.kind.message()}" }
      csv.RecordError(bad) => Mistake { file, line, message: "{bad.column} {bad.message}" }
    }
  }
}

// A file with just the columns that are used, no blank rows and no spaces around its cells. `lines`
// has each row's line in the original.
type Tidied { text: Text, lines: List<Int> }

fn tidy(text: Str, used: [Text], optional: [Str]) -> Tidied {
  // A named reader would refuse a repeated name, even among the columns that aren't used.
  var reader = csv.reader(text, ',')
  _ = reader.next()
  header = reader.row.map(name => without_spaces(name).lower_ascii())
  names = used.filter(name => header.has(name) or not optional.has(name))
  columns = names.map(name => {
    if header.count(other => other == name) > 1 {
      fail csv.ParseError { line: reader.line, kind: :duplicate_column }
    }

    header.find(name) else fail BadRow { message: "there's no column named {name}" }
  })

  var out = csv.Writer.for_programs(','), lines = List<Int>()
  out.write_row(names)
  while reader.next() {
    if reader.row.all(cell => cell.is_blank()) { continue }
    if reader.row.size != header.size {
      fail csv.ParseError { line: reader.line, kind: :wrong_cell_count }
    }

    for column in columns { out.write_cell(without_spaces(reader.row[column])) }
    out.end_row()
    lines.push(reader.line)
  }

  Tidied { text: out.take_text(), lines }
}

// Takes off all that `is_blank` counts, such as the no-break spaces in text that was pasted.
fn without_spaces(cell: Str) -> Str {
  unicode.trim_where(
    cell,
    c => c.is_space() or c is '\u{200b}'..='\u{200d}' | '\u{2060}' | '\u{feff}',
  )
}
