import browse { Command, Element, Reader, Role }
import ./helpers { hear, read_all, table_of }
import ./model

// Ann's row is selected, and her age is invalid.
fn people(description: Str = "Not a number") -> List<Element> {
  var page = table_of(["^Name ^Age", "Ann"])
  page[4].is_selected = true
  page + [
    Element { id: 22, parent: 20, role: :cell, is_invalid: true, description },
    Element { id: 2, parent: 22, role: :text, text: "abc" },
  ]
}

test "a row's and a cell's states are spoken on the way in, on request and when they change" {
  var reader = Reader.new(people())
  _ = reader.run(:go_to(12))
  expect hear(edit reader, [:next, :next, :where_am_i]) == [
    "selected, row 2, column 1, Name, Ann",
    "column 2, Age, invalid, Not a number, abc",
    "table with 2 rows and 2 columns, selected, row 2, column 2, Age, invalid, Not a number, abc",
  ]

  expect reader.update(people("Too long")).speech() == "invalid, Too long, abc"
  expect hear(edit reader, [:cell(:left)]) == ["column 1, Name, Ann"]
}

test "a cell's states are spoken however the cursor comes in" {
  var reader = Reader.new(people())
  _ = hear(edit reader, [:go_to(21), :next_word])
  expect hear(edit reader, [each(Command.next_word, :cell(:right), :focus(22), :last)])
    == ["column 2, Age, invalid, Not a number, abc"]
}

test "a cell that holds a control gives its label, or what it's labelled by" {
  cell = Element { id: 11, parent: 10, role: :cell }
  expect read_all([
    Element { id: 1, role: :table },
    Element { id: 10, parent: 1, role: :row },
    each(Element { ..cell, label: "Overdue" }, Element { ..cell, label: "Late", labelled_by: [3] }),
    Element { id: 2, parent: 11, role: :check_box, text: "Select" },
    Element { id: 3, role: :text, text: "Overdue", is_hidden: true },
  ]) == ["table with 1 row and 1 column, row 1, column 1, Overdue, Select, check box, not checked"]
}

test "a list item says that it's selected" {
  expect read_all([
    Element { id: 1, role: :list },
    Element { id: 2, parent: 1, role: :list_item, text: "Tea", is_selected: true },
  ]) == ["list with 1 item, selected, Tea"]
}

test "a container's states come between its announcement and its description" {
  expect read_all([
    Element { id: 1, role: :group, label: "Class", is_required: true, description: "Pick one" },
    Element { id: 2, parent: 1, role: :radio_button, text: "Seat" },
  ]) == ["Class group, required, Pick one, Seat, radio button, not checked"]
}

// The element 1 is around the text box 2 and the text 3.
fn around_a_field(outer: Element) -> List<Element> {
  [
    outer,
    Element { id: 2, parent: 1, role: :text_box },
    Element { id: 3, parent: 1, role: :text, text: "euros" },
  ]
}

test "states around the cursor don't need a table or a list, and aren't spoken for a paragraph" {
  role = each(Role.row, :list_item, :cell, :row_header, :paragraph)
  outer = Element { id: 1, role, checked: :yes, is_expanded: false, described_by: [3] }
  states: Text = if role is :paragraph { "" } else { "checked, collapsed, euros, " }
  expect read_all(around_a_field(outer)) == ["{states}text box, blank", "euros"]
}

test "an update that takes the last state away speaks just the item" {
  row = Element { id: 1, role: :row }
  var reader = Reader.new(around_a_field(Element { ..row, is_selected: true }))
  _ = reader.run(:last)
  expect reader.update(around_a_field(row)).speech() == "euros"
}

test "states that change around a field don't interrupt typing, or catch up afterward" {
  cell = Element { id: 1, role: :cell }
  var reader = Reader.new(around_a_field(cell))
  _ = reader.run(:focus(2))
  invalid = around_a_field(Element { ..cell, is_invalid: true })
  expect reader.update(invalid).phrases.is_empty()
  expect hear(edit reader, [:stop_editing]) == ["browsing"]
  expect reader.update(invalid).phrases.is_empty()
  expect hear(edit reader, [:next, :where_am_i]) == ["euros", "invalid, euros"]
}

test "a cell that stops being one item still gives its states" {
  var page = table_of(["abc"])
  page[2].is_invalid = true
  var reader = Reader.new(page)
  _ = reader.run(:next)
  expect reader.update(page + [Element { id: 2, parent: 11, role: :button }]).speech()
    == "invalid, abc"
}

test "replacing a list item doesn't take the cursor out of a container inside it" {
  page: List<Element> = [
    Element { id: 1, role: :list_item },
    Element { id: 2, parent: 1, role: :group, description: "Drinks", text: "Tea" },
  ]

  var reader = Reader.new(page)
  _ = reader.run(:next)
  expect reader.update(model.with_new_id(page, 1)).phrases.is_empty()
}
