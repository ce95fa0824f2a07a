import browse { Element, Position, Reader }
import ./helpers { hear, hiding, table_of }

fn texts(ids: [Int]) -> List<Element> { ids.map(id => Element { id, role: :text, text: "t{id}" }) }

// Returns where a cursor that was on an element is after an update.
fn landing(before: [Element], on: Int, after: [Element]) -> Int? {
  var reader = Reader.new(copy before)
  _ = reader.run(:go_to(on))
  reader.update(copy after).position?.element
}

test "the cursor follows its element, and says nothing about it" {
  var reader = Reader.new(texts([1, 2, 3]))
  _ = reader.run(:go_to(2))
  response = reader.update(texts([4, 3, 2, 1]))
  expect response.phrases.is_empty() and response.outline == 2
  expect hear(edit reader, [:next]) == ["t1"]
}

test "when an item goes, the cursor goes to what's now in its place" {
  page = texts([1, 2, 3])
  expect landing(page, 2, texts([1, 3])) == 3
  expect landing(page, 2, texts([1, 8, 9, 3])) == 8
  expect landing(page, 2, hiding(2, page)) == 3
  expect landing(page, 3, texts([1])) == 1
  expect landing(page, 2, texts([8, 9])) == 8
}

test "the cursor stays in a cell that's emptied or filled" {
  empty = table_of(["a", "+", "c"])
  filled = table_of(["a", "+"]) + [Element { id: 2, parent: 21, role: :link }] + empty[5..]
  expect landing(filled, 2, empty) == 21
  expect landing(empty, 21, filled) == 2
}

test "the new position is announced, with the containers that were lost" {
  var reader = Reader.new(
    texts([1]) + [Element { id: 2, role: :dialog }, Element { id: 3, parent: 2, role: :text_box }]
  )

  _ = reader.run(:focus(3))
  expect reader.update(texts([1])).speech() == "out of dialog, t1, browsing"
  emptied = reader.update([])
  expect emptied.speech() == "empty page" and emptied.position is none and emptied.outline is none
  expect reader.update(texts([5])).phrases.is_empty()
  expect hear(edit reader, [:next]) == ["t5"]
}

test "when a row goes, only the header that changed is announced" {
  elements = table_of(["^To ^Fare", ">York 30", ">Hull 20"])
  var reader = Reader.new(elements)
  _ = reader.run(:go_to(22))
  without_york = elements.filter(it => not 20 <= it.id < 30)
  expect reader.update(without_york).speech() == "column 1, To, Hull, row header"
}

test "an update that only renumbers the cursor's cell is silent" {
  page = table_of(["c", "a", "b"])
  var reader = Reader.new(page[..1] + page[3..])
  _ = reader.run(:last)
  expect reader.update(page).speech() == ""
  expect hear(edit reader, [:where_am_i]) == ["table with 3 rows and 1 column, row 3, column 1, b"]
}

test "a change to the current item is spoken, unless the user is typing it" {
  box = Element { id: 1, role: :check_box, text: "Meal" }
  field = Element { id: 2, role: :text_box }
  var reader = Reader.new([box, field])
  _ = reader.run(:next)
  expect reader.update([Element { ..box, checked: :yes }, field]).speech()
    == "Meal, check box, checked"
  _ = reader.run(:focus(2))
  typed = reader.update([box, Element { ..field, text: "Y" }])
  expect typed.phrases.is_empty() and typed.keys_go_to == 2
}

test "an item that sounds the same is silent, though its words now come from a field" {
  var page: List<Element> = [
    Element { id: 1, role: :button, text: "York", live: :polite },
    Element { id: 2, role: :text_box, text: "York" },
  ]

  var reader = Reader.new(page)
  _ = reader.run(:go_to(each(1, 2)))
  page[0].labelled_by = [2]
  expect reader.update(page).speech() == ""
}

test "the keys are taken from a field that can't be edited, and aren't given to another" {
  field = Element { id: 1, role: :text_box }
  other = Element { id: 2, role: :text_box }
  var reader = Reader.new([field, other])
  _ = reader.run(:focus(1))
  changed = each(
    Element { ..field, id: 3 },
    Element { ..field, is_hidden: true },
    Element { ..field, is_disabled: true },
    Element { ..field, is_read_only: true },
  )

  response = reader.update([changed, other])
  expect response.keys_go_to is none and response.speech().ends_with("browsing")
}

test "the cursor keeps its word while the text before it is the same" {
  line = Element { id: 1, role: :text, text: "a b" }
  var reader = Reader.new([line])
  _ = hear(edit reader, [:next_word, :next_word])
  expect reader.update([Element { ..line, text: "a b c" }]).position
    == Position { element: 1, word: 1 }
  expect reader.update([Element { ..line, text: "a" }]).position == Position { element: 1 }
}

test "the cursor keeps its column in a wide cell" {
  elements = table_of(["a b", "wide+", "c d"])
  var reader = Reader.new(elements)
  _ = hear(edit reader, [:go_to(12), :cell(:down)])
  _ = reader.update(texts([2]) + elements)
  expect reader.run(:cell(:down)).outline == 32
}

test "the cursor keeps its column in a wide cell, when a row is added above" {
  elements = table_of(["a b", "wide+", "c d"])
  var reader = Reader.new(elements)
  _ = hear(edit reader, [:go_to(12), :cell(:down)])
  _ = reader.update(elements[..1] + [Element { id: 2, parent: 1, role: :row }] + elements[1..])
  expect reader.run(:cell(:down)).outline == 32
}

test "the cursor keeps its row in a tall cell, when a row is added above" {
  elements = table_of(["a tall| b", "c d"])
  var reader = Reader.new(elements)
  _ = hear(edit reader, [:go_to(21), :cell(:right)])
  _ = reader.update(elements[..1] + [Element { id: 2, parent: 1, role: :row }] + elements[1..])
  expect reader.run(:cell(:right)).outline == 22
}

test "the cursor keeps its column in a wide cell, when what it's on there is replaced" {
  elements = table_of(["a b", "+", "c d"])
  var reader = Reader.new(elements)
  _ = hear(edit reader, [:go_to(12), :cell(:down)])
  _ = reader.update(elements[..6] + [Element { id: 2, parent: 21, role: :link }] + elements[6..])
  expect reader.run(:cell(:down)).outline == 32
}

test "the cursor goes to a cell's first column, if its own has gone" {
  var reader = Reader.new(table_of(["a b c", "wide++", "d e f"]))
  _ = hear(edit reader, [:go_to(13), :cell(:down)])
  _ = reader.update(table_of(["a b c", "wide+", "d e f"]))
  expect reader.run(:cell(:down)).outline == 31
}

test "an update that's refused changes nothing" {
  var reader = Reader.new(texts([1, 2]))
  _ = reader.run(:next)
  expect reader.update(texts([3, 3])) fails :duplicate_id(3)
  expect hear(edit reader, [:repeat, :next]) == ["t1", "t2"]
}
