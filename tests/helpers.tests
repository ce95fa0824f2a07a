// Ways to listen to a reader, and the pages that several files of examples share.
import browse { Command, Element, PhraseKind, Position, Reader, Response, Role }

// Runs each command, and returns what was said for it.
pub fn hear(edit reader: Reader, commands: [Command]) -> List<Text> {
  var heard = List<Text>()
  for command in commands { heard.push(reader.run(command).speech()) }
  heard
}

// Returns what's said for each item, from the top of a page to its end.
pub fn read_all(elements: [Element]) -> List<Text> {
  var reader = Reader.new(copy elements), heard = List<Text>()
  loop {
    response = reader.run(:next)
    if response.obstacle is not none { return heard }
    heard.push(response.speech())
  }
}

// Repeats a command until it's refused, and returns where the cursor was after each move.
pub fn walk(edit reader: Reader, command: Command) -> List<Position> {
  var positions = List<Position>()
  loop {
    response = reader.run(command)
    if response.obstacle is not none { return positions }
    positions.push(response.position else panic("a move ends somewhere"))
  }
}

// Returns what's said for an update that comes before the first move.
pub fn hear_update(before: [Element], after: [Element]) -> Text {
  var reader = Reader.new(copy before)
  reader.update(copy after).speech()
}

// Returns the texts of a response's phrases of some kinds.
pub fn said(response: Response, kinds: [PhraseKind]) -> List<Text> {
  response.phrases.filter(it => kinds.has(it.kind)).map(it => it.text)
}

// Hides one element, and leaves the others as they are.
pub fn hiding(id: Int, elements: [Element]) -> List<Element> {
  elements.map(it => Element { ..it, is_hidden: it.is_hidden or it.id == id })
}

// Builds a table with the id 1. Rows have the ids 10, 20 and so on, and their cells 11, 12, 21….
// A cell that starts with ^ heads a column, and one with > a row. Each + after it widens it by a
// column, and each | lengthens it by a row.
pub fn table_of(rows: [Str]) -> List<Element> {
  var elements: List<Element> = [Element { id: 1, role: :table }]
  for y, row in rows {
    parent = 10 * (y + 1)
    elements.push(Element { id: parent, parent: 1, role: :row })
    for x, cell in row.words().list() {
      role: Role = match cell[0] {
        '^' => :column_header
        '>' => :row_header
        else => :cell
      }

      elements.push(Element {
        id: parent + x + 1,
        parent,
        role,
        text: cell.replace("^", "").replace(">", "").replace("+", "").replace("|", ""),
        row_span: u32(1 + cell.count("|")),
        column_span: u32(1 + cell.count("+")),
      })
    }
  }

  elements
}

pub fn chat() -> List<Element> {
  [
    Element { id: 10, role: :group, label: "Chat", live: :polite },
    Element { id: 11, parent: 10, role: :text, text: "Hi" },
  ]
}

pub fn with_status(text: Str) -> List<Element> {
  [
    Element { id: 1, role: :button, text: "Save" },
    Element { id: 2, role: :text, text, live: :polite },
  ]
}

pub fn prices(rows: [Str]) -> List<Element> {
  var page = table_of(rows)
  page[0].label = "Prices"
  page[0].live = :polite
  page
}

// The link 1 has a live counter, and the link 4 is read as several items.
pub fn basket() -> List<Element> {
  [
    Element { id: 1, role: :link },
    Element { id: 2, parent: 1, role: :text, text: "Basket" },
    Element { id: 3, parent: 1, role: :text, text: "2", live: :polite },
    Element { id: 4, role: :link },
    Element { id: 5, parent: 4, role: :button, text: "Remove" },
    Element { id: 6, parent: 4, role: :text, text: "Rome in May" },
  ]
}

// A row with a name as its header has the button 2, and another button and a status follow.
pub fn person(name: Str, status: Str = "") -> List<Element> {
  table_of([">{name} +"]) + [
    Element { id: 2, parent: 12, role: :button, text: "Delete" },
    Element { id: 3, role: :button, text: "Add" },
    Element { id: 4, role: :text, text: status, live: :polite },
  ]
}
