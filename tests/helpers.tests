import browse { Command, Element, Reader, Role }

// Runs each command, and returns what was said for it.
pub fn hear(edit reader: Reader, commands: [Command]) -> List<Text> {
  var heard = List<Text>()
  for command in commands { heard.push(reader.run(command).speech()) }
  heard
}

// Returns what's said for each item, from the top of a page to its end.
pub fn read_all(elements: [Element]) -> List<Text> {
  var reader = Reader.new(copy elements), heard = List<Text>()
  loop {
    response = reader.run(:next)
    if response.obstacle is not none { return heard }
    heard.push(response.speech())
  }
}

// Builds a table with the id 1. Rows have the ids 10, 20 and so on, and their cells 11, 12, 21….
// A cell that starts with ^ heads a column, and one with > a row. Each + after it widens it by a
// column, and each | lengthens it by a row.
pub fn table_of(rows: [Str]) -> List<Element> {
  var elements: List<Element> = [Element { id: 1, role: :table }]
  for y, row in rows {
    parent = 10 * (y + 1)
    elements.push(Element { id: parent, parent: 1, role: :row })
    for x, cell in row.words().list() {
      role: Role = match cell[0] {
        '^' => :column_header
        '>' => :row_header
        else => :cell
      }

      elements.push(Element {
        id: parent + x + 1,
        parent,
        role,
        text: cell.replace("^", "").replace(">", "").replace("+", "").replace("|", ""),
        row_span: u32(1 + cell.count("|")),
        column_span: u32(1 + cell.count("+")),
      })
    }
  }

  elements
}

// Returns what's said for an update that comes before the first move.
pub fn hear_update(before: [Element], after: [Element]) -> Text {
  var reader = Reader.new(copy before)
  reader.update(copy after).speech()
}

pub fn chat() -> List<Element> {
  [
    Element { id: 10, role: :group, label: "Chat", live: :polite },
    Element { id: 11, parent: 10, role: :text, text: "Hi" },
  ]
}
