// The formats that a thinned trace can be written in.
import ./chrome
import ./rows { Row }
import ./trace { Names }
import ./tsv

pub table Format | header: Str   | footer: Str {
  tsv            | tsv.header    | ""
  json           | chrome.header | chrome.footer
}

pub fn Format.text(self, rows: [Row], names: Names) -> Text {
  var text = ""
  for row in rows {
    match self {
      :tsv => tsv.add_row(edit text, row, names)
      :json => chrome.add_row(edit text, row, names)
    }
  }

  text
}
