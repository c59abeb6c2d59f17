// The input file: a drawing, and any comments around it.
import ./diagram { Diagram }
import ./grid { Grid, Row }

pub data Document { diagram: Diagram }

pub fn Document.read(text: Str) -> Document {
  var rows = List<Row>()
  for at, line in text.trim_prefix("\u{feff}").lines() {
    if not line.is_blank() and not line.trim().starts_with("#") {
      rows.push(Row { line: at + 1, text: line.trim_end() })
    }
  }

  Document { diagram: Diagram.trace(Grid.read(rows)) }
}
