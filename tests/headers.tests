import browse { Command, Element, Reader }
import ./helpers { hear, table_of }

// Returns the headers that each command announces.
fn headers_heard(elements: [Element], commands: [Command]) -> List<Text> {
  var reader = Reader.new(copy elements), heard = List<Text>()
  for command in commands {
    phrases = reader.run(command).phrases.filter(phrase => phrase.kind is :header)
    heard.push(phrases.map(phrase => phrase.text).join(" "))
  }

  heard
}

fn fares() -> List<Element> {
  table_of(["^To ^Adult ^Child", ">York 30 15", ">Hull 20 10"])
}

test "only the header that changed is announced" {
  var reader = Reader.new(fares())
  expect hear(edit reader, [:go_to(22), :cell(:right), :cell(:down), :where_am_i]) == [
    "table with 3 rows and 3 columns, row 2, column 2, York, Adult, 30",
    "column 3, Child, 15",
    "row 3, Hull, 10",
    "table with 3 rows and 3 columns, row 3, column 3, Hull, Child, 10",
  ]
}

test "a header that the cursor has just read isn't repeated" {
  expect headers_heard(fares(), [:go_to(12), :cell(:down), :go_to(31), :next])
    == ["", "York", "To", "Adult"]
}

test "moving within a cell announces nothing, and coming back announces everything" {
  elements = fares() + [
    Element { id: 2, parent: 33, role: :link, text: "buy" },
    Element { id: 3, role: :text, text: "after" },
  ]

  expect headers_heard(elements, [:go_to(33), :next, :next, :previous])
    == ["Hull Child", "", "", "Hull Child"]
}

test "a header over several columns or rows is announced once for all of them" {
  elements =
    table_of(["^+| ^Peak+ ^Off", "^Adult ^Child ^Any", ">North| >York 1 2 3", ">Hull 4 5 6"])

  expect headers_heard(elements, [:go_to(33), :cell(:right), :cell(:right), :cell(:down)])
    == ["North York Peak Adult", "Child", "Off Any", "Hull"]
}

test "a later header row replaces an earlier one, but not a title above both" {
  elements = table_of(["^Fares+", "^Day ^Night", "1 2", "^Week ^Month", "3 4"])
  expect headers_heard(elements, [:go_to(52), :go_to(42), :go_to(32)])
    == ["Fares Month", "", "Night"]
}

test "two headers with the same words are still different headers" {
  expect headers_heard(table_of(["^Min ^Min", "1 2"]), [:go_to(21), :next]) == ["Min", "Min"]
}

test "a cell can name its own headers, even hidden ones" {
  elements = table_of(["^Adult ^Child", "1"]) + [
    Element { id: 22, parent: 20, role: :cell, text: "2", headers: [2, 99, 22, 11, 2] },
    Element { id: 2, role: :text, text: "Pounds", is_hidden: true },
  ]

  expect headers_heard(elements, [:go_to(22), :previous]) == ["Pounds Adult", ""]
}

test "a nested table has its own headers, and doesn't repeat the outer ones" {
  elements = table_of(["^Outer", "a"]) + [
    Element { id: 2, parent: 21, role: :table },
    Element { id: 3, parent: 2, role: :row },
    Element { id: 4, parent: 3, role: :row_header, text: "Inner" },
    Element { id: 5, parent: 3, role: :cell, text: "b" },
  ]

  expect headers_heard(elements, [:go_to(5), :go_to(21), :go_to(5)]) == ["Outer Inner", "", "Inner"]
}
