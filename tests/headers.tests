import browse { Command, Element, Reader }
import ./helpers { hear, hiding, person, said, table_of }

// Returns the headers that each command announces.
fn headers_heard(elements: [Element], commands: [Command]) -> List<Text> {
  var reader = Reader.new(copy elements), heard = List<Text>()
  for command in commands { heard.push(said(reader.run(command), [:header]).join(" ")) }
  heard
}

fn fares() -> List<Element> {
  table_of(["^To ^Adult ^Child", ">York 30 15", ">Hull 20 10"])
}

test "only the header that changed is announced" {
  var reader = Reader.new(fares())
  expect hear(edit reader, [:go_to(22), :cell(:right), :cell(:down), :where_am_i]) == [
    "table with 3 rows and 3 columns, row 2, column 2, York, Adult, 30",
    "column 3, Child, 15",
    "row 3, Hull, 10",
    "table with 3 rows and 3 columns, row 3, column 3, Hull, Child, 10",
  ]
}

test "a header that the cursor has just read isn't repeated" {
  expect headers_heard(fares(), [:go_to(12), :cell(:down), :go_to(31), :next])
    == ["", "York", "To", "Adult"]
}

// The row header 11 holds a check box and a text, and has the cell 12 to its right.
fn ticket_row(label: Str = "") -> List<Element> {
  [
    Element { id: 1, role: :table },
    Element { id: 10, parent: 1, role: :row },
    Element { id: 11, parent: 10, role: :row_header, label },
    Element { id: 2, parent: 11, role: :check_box, label: "Select" },
    Element { id: 3, parent: 11, role: :text, text: "No. 1" },
    Element { id: 12, parent: 10, role: :cell, text: "York" },
  ]
}

// Returns the headers that are announced on leaving the row header, after some commands.
fn headers_on_leaving(commands: List<Command>, label: Str = "") -> Text {
  headers_heard(ticket_row(label), commands + [:cell(:right)])[commands.size]
}

test "a header that has only been read in part is announced" {
  expect headers_on_leaving([:next_of(:control)]) == "Select No. 1"
  expect headers_on_leaving([:go_to(3)]) == "Select No. 1"
  expect headers_on_leaving([:next_word, :next_word]) == "Select No. 1"
  expect headers_on_leaving([:next, :next, :next, :previous]) == "Select No. 1"
}

test "a header that has been read in full isn't announced, however it was read" {
  expect headers_on_leaving([:next, :next]) == ""
  expect headers_on_leaving([:go_to(3), :previous]) == ""
  expect headers_on_leaving([:next_word, :next_word, :next_word]) == ""
  expect headers_on_leaving([:last, :cell(:left)]) == ""
}

test "a header's label counts as read when it's spoken on the way in" {
  expect headers_on_leaving([:next], label: "First ticket") == ""
}

test "reading a header's items doesn't stand in for its label" {
  var page = ticket_row("First ticket")
  var reader = Reader.new(page)
  _ = reader.run(:next)

  // An update that speaks the item makes the reader forget that the label was read.
  page[3].checked = :yes
  _ = reader.update(page)
  expect hear(edit reader, [:next, :cell(:right)]) == ["No. 1", "column 2, First ticket, York"]
}

test "a header that was read still counts after an update, unless it has new words" {
  text = each("No. 1", "No. 2")
  var reader = Reader.new(ticket_row())
  _ = hear(edit reader, [:last, :cell(:left)])
  _ = reader.update(ticket_row().map(it => if it.id == 3 { Element { ..it, text } } else { it }))
  expect hear(edit reader, [:cell(:right)])
    == [if text == "No. 1" { "column 2, York" } else { "column 2, Select No. 2, York" }]
}

test "a header that an update has just spoken isn't repeated" {
  var reader = Reader.new(table_of([">York 30"]))
  _ = reader.run(:next)
  expect reader.update(table_of([">Hull 30"])).speech() == "Hull, row header"
  expect hear(edit reader, [:next]) == ["column 2, 30"]
}

// The cursor is on York's adult fare.
fn on_a_fare() -> Reader {
  var reader = Reader.new(fares())
  _ = reader.run(:go_to(22))
  reader
}

// A toolkit that sorts or pages a table may keep its elements, and give them new words.
fn with_first_row(row: Str) -> List<Element> { table_of(["^To ^Adult ^Child", row, ">Hull 20 10"]) }

test "an update that speaks the cell also announces a header that it has reworded" {
  var reader = on_a_fare()
  expect reader.update(with_first_row(">Bath 50 25")).speech() == "Bath, 50"
  expect hear(edit reader, [:cell(:right)]) == ["column 3, Child, 25"]
}

test "a reworded header waits for the next move, if the update doesn't speak the cell" {
  var reader = on_a_fare()
  for _ in 0..2 {
    expect reader.update(with_first_row(">Bath 30 25")).phrases.is_empty()
  }

  expect hear(edit reader, [:repeat, :next_word, :cell(:right), :cell(:left)])
    == ["30", "30", "column 3, Bath, Child, 25", "column 2, Adult, 30"]
}

test "a reworded header isn't announced if it's changed back, or the user has asked for it" {
  var reader = on_a_fare()
  _ = reader.update(with_first_row(">Bath 30 15"))
  _ = if each(false, true) { reader.update(fares()) } else { reader.run(:where_am_i) }
  expect hear(edit reader, [:cell(:right)]) == ["column 3, Child, 15"]
}

fn after_deleting_ann() -> Reader {
  var reader = Reader.new(person("Ann"))
  _ = reader.run(:go_to(2))
  expect reader.run(:activate).action == :click(2)
  reader
}

test "after a click, a reworded header is announced at once, but only once" {
  var reader = after_deleting_ann()
  expect reader.update(person("Bob")).speech() == "Bob"
  expect reader.update(person("Cy")).speech() == ""
  _ = reader.run(:activate)
  expect reader.update(person("Di")).speech() == "Di"
}

test "a click is remembered through commands that stay on the item, such as its own focus" {
  var reader = after_deleting_ann()
  _ = reader.run(each(Command.focus(2), :go_to(2), :next_word, :repeat, :where_am_i, :cell(:up)))
  expect reader.update(person("Bob")).speech() == "Bob"
}

test "a click is remembered through updates that announce no reworded header" {
  var reader = after_deleting_ann()
  expect reader.update(person(each("Ann", ""))).speech() == ""
  expect reader.update(person("Bob")).speech() == "Bob"
}

test "a click is forgotten when the cursor leaves the item, even if it comes back" {
  var reader = after_deleting_ann()
  _ = hear(edit reader, [:next, :previous])
  expect reader.update(person("Bob")).speech() == ""
}

test "starting to edit isn't a click, and nor is a refusal" {
  button = person("Ann")[4]
  control = each(Element { ..button, role: :text_box }, Element { ..button, is_disabled: true })
  var reader = Reader.new(person("Ann")[..4] + [control])
  _ = hear(edit reader, [:go_to(2), :activate])
  expect reader.update(person("Bob")[..4] + [control]).speech() == ""
}

test "only a cell counts as a header that the cursor has stepped off" {
  elements = table_of(["+"]) + [
    Element { id: 2, parent: 11, role: :group, text: "Pounds", label: "Pounds" },
    Element { id: 12, parent: 10, role: :cell, text: "2", headers: [2] },
  ]

  expect headers_heard(elements, [:next, :next]) == ["", "Pounds"]
}

test "moving within a cell announces nothing, and coming back announces everything" {
  elements = fares() + [
    Element { id: 2, parent: 33, role: :link, text: "buy" },
    Element { id: 3, role: :text, text: "after" },
  ]

  expect headers_heard(elements, [:go_to(33), :next, :next, :previous])
    == ["Hull Child", "", "", "Hull Child"]
}

test "a header over several columns or rows is announced once for all of them" {
  elements =
    table_of(["^+| ^Peak+ ^Off", "^Adult ^Child ^Any", ">North| >York 1 2 3", ">Hull 4 5 6"])

  expect headers_heard(elements, [:go_to(33), :cell(:right), :cell(:right), :cell(:down)])
    == ["North York Peak Adult", "Child", "Off Any", "Hull"]
}

test "a later header row replaces an earlier one, but not a title above both" {
  elements = table_of(["^Fares+", "^Day ^Night", "1 2", "^Week ^Month", "3 4"])
  expect headers_heard(elements, [:go_to(52), :go_to(42), :go_to(32)])
    == ["Fares Month", "", "Night"]
}

test "a wide cell doesn't bring back a header that was replaced" {
  var reader =
    Reader.new(table_of(["^Starters ^Wine", "Soup ^Red", "^Mains Rioja", "Pie Merlot", "Ask+"]))
  _ = reader.run(:go_to(41))
  expect hear(edit reader, [:cell(:down), :where_am_i]) == [
    "row 5, Wine, Red, Ask",
    "table with 5 rows and 2 columns, row 5, column 1, Wine, Red, Mains, Ask",
  ]
}

test "a wide cell doesn't bring back a replaced header that has a tall header beside it" {
  var reader = Reader.new(table_of(["^Room|| ^Morning", "Yoga", "^Evening", "A Judo", "Closed+"]))
  _ = reader.run(:go_to(42))
  expect hear(edit reader, [:cell(:down)]) == ["row 5, column 1, Room, Closed"]
}

test "a tall cell doesn't bring back a row header that was replaced" {
  var reader = Reader.new(table_of([">Starters Soup >Mains Pie Ask|", ">Wine >Red Rioja Merlot"]))
  _ = reader.run(:go_to(14))
  expect hear(edit reader, [:cell(:right), :where_am_i]) == [
    "column 5, Wine, Red, Ask",
    "table with 2 rows and 5 columns, row 1, column 5, Wine, Red, Mains, Ask",
  ]
}

test "a wide cell keeps a header that's only replaced in some of its columns" {
  above: List<Str> = ["^Day+", "a ^Late", "^Night+"]
  expect headers_heard(table_of(above + ["b c"]), [:go_to(41)]) == ["Night"]
  expect headers_heard(table_of(above + ["b+"]), [:go_to(41)]) == ["Day Late Night"]
}

test "a wide header replaces an earlier one over the same columns, for itself too" {
  expect headers_heard(table_of(["^Fruit+", "apple 1", "^Greens+"]), [:go_to(31)]) == [""]
}

test "a section whose rows are hidden doesn't lend its header to the next" {
  sections = table_of(["^Fruit+", "apple 1", "^Greens+", "leek 2"])
  expect headers_heard(hiding(20, sections), [:go_to(42)]) == ["Greens"]
}

test "hiding one of a stack of headers leaves the others" {
  stacked = table_of(["^Peak ^a", "^Single ^b", "^Adult ^c", "1 2"])
  expect headers_heard(hiding(each(20, 21), stacked), [:go_to(41)]) == ["Peak Adult"]
}

test "a repeated header row that's hidden replaces nothing" {
  repeated = table_of(["^Day", "1", "^Day", "2"])
  expect headers_heard(hiding(30, repeated), [:go_to(41)]) == ["Day"]
}

test "two headers with the same words are still different headers" {
  expect headers_heard(table_of(["^Min ^Min", "1 2"]), [:go_to(21), :next]) == ["Min", "Min"]
}

test "a cell can name its own headers, even hidden ones" {
  elements = table_of(["^Adult ^Child", "1"]) + [
    Element { id: 22, parent: 20, role: :cell, text: "2", headers: [2, 99, 22, 11, 2] },
    Element { id: 2, role: :text, text: "Pounds", is_hidden: true },
  ]

  expect headers_heard(elements, [:go_to(22), :previous]) == ["Pounds Adult", ""]
}

test "a nested table has its own headers, and doesn't repeat the outer ones" {
  elements = table_of(["^Outer", "a"]) + [
    Element { id: 2, parent: 21, role: :table },
    Element { id: 3, parent: 2, role: :row },
    Element { id: 4, parent: 3, role: :row_header, text: "Inner" },
    Element { id: 5, parent: 3, role: :cell, text: "b" },
  ]

  expect headers_heard(elements, [:go_to(5), :go_to(21), :go_to(5)]) == ["Outer Inner", "", "Inner"]
}
