// The formats that a thinned trace can be written in.
import ./chrome
import ./rows { Row }
import ./ties { Ties }
import ./trace { Names }
import ./tsv

pub table Format | header: Str   | footer: Str   | reverses_ties: Bool {
  tsv            | tsv.header    | ""            | false
  json           | chrome.header | chrome.footer | true
}

// Prints the thinner's rows in the order that a format has them.
pub type Printer {
  format: Format,
  ties: Ties = Ties(),
  text: Text = "",  // reused for each row
}

pub fn Printer.start<E>(format: Format, print: fn([u8]) fails E) -> Printer {
  print(format.header)
  Printer { format }
}

// Takes the rows, and leaves the list empty. Some may be held until a later call, or `flush`.
pub inline fn Printer.add<E>(
  edit self,
  edit rows: List<Row>,
  names: Names,
  print: fn([u8]) fails E,
) {
  if rows.is_empty() { return }
  for row in rows {
    if @format.reverses_ties {
      @ties.add(row, settled => @format.print_row(settled, names, edit @text, print))
    } else {
      @format.print_row(row, names, edit @text, print)
    }
  }

  rows.clear()
}

pub fn Printer.flush<E>(edit self, names: Names, print: fn([u8]) fails E) {
  @ties.flush(row => @format.print_row(row, names, edit @text, print))
}

pub fn Printer.finish<E>(edit self, names: Names, print: fn([u8]) fails E) {
  @flush(names, print)
  print(@format.footer)
}

fn Format.print_row<E>(self, row: Row, names: Names, edit text: Text, print: fn([u8]) fails E) {
  text.clear()
  match self {
    :tsv => tsv.add_row(edit text, row, names)
    :json => chrome.add_row(edit text, row, names)
  }

  print(text)
}
