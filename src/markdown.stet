// Writes Markdown in which a name reads as it was typed, and can't become formatting.
import extra/tui

// A section with no items is left out.
pub fn section(heading: Str, items: [Text]) -> List<Text> {
  if items.is_empty() { return [] }
  [heading, items.map(item => list_item(item)).join("\n")]
}

const digits = ascii_set("0123456789")

// At the start of an item, a name such as ">99%" or "1. Cost" would begin a quotation or a list.
fn list_item(text: Str) -> Text {
  var safe = escaped(text)
  at = safe.skip(0, digits)
  if safe.get(at) is some('>' | '-' | '+' | '.' | ')') { safe.insert(at, `\`) }
  "- {safe}"
}

// The columns are lined up, for someone who reads the file as it is.
pub fn aligned_table(headings: [Text], rows: [List<Text>]) -> Text {
  var lines: List<List<Text>> = [headings.map(heading => escaped(heading))]
  lines += rows.map(row => row.map(cell => escaped(cell)))
  widths = List.filled_by(headings.size, column => {
    lines.map(line => tui.display_width(line[column])).max()
      else panic("there's a line of headings")
  })

  lines.insert(1, widths.map(width => "-".repeat(width)))
  var written = List<Text>()
  for line in lines {
    var text = "|"
    for column, cell in line {
      text.add(" {cell}{" ".repeat(widths[column] - tui.display_width(cell))} |")
    }

    written.push(text)
  }

  written.join("\n")
}

// Keeps a name from being read as formatting, a link, HTML or the end of a cell.
pub fn escaped(text: Str) -> Text {
  var safe = ""
  for char in text.chars {
    if char is '\\' | '`' | '*' | '_' | '[' | ']' | '<' | '|' | '#' | '&' | '~' { safe.push('\\') }
    safe.push_char(char)
  }

  safe
}
