import browse { Element, Position, Reader }
import ./helpers { hear, hiding, read_all, table_of }

test "reading a table gives its size, and the row or the column when it changes" {
  expect read_all(table_of(["a b", "c"]) + [Element { id: 2, role: :text, text: "after" }]) == [
    "table with 2 rows and 2 columns, row 1, column 1, a",
    "column 2, b",
    "row 2, column 1, c",
    "out of table, after",
  ]
}

test "moves by cell stop at the table's edges" {
  var reader = Reader.new(table_of(["a b", "c d"]))
  expect hear(edit reader, [:cell(:down)]) == ["not in a table cell"]
  _ = reader.run(:next)
  expect hear(edit reader, [:cell(:up), :cell(:left), :cell(:right), :cell(:right)])
    == ["edge of table", "edge of table", "column 2, b", "edge of table"]
  expect hear(edit reader, [:cell(:down), :cell(:down), :cell(:left), :cell(:up)])
    == ["row 2, d", "edge of table", "column 1, c", "row 1, a"]
}

test "the cursor keeps its column through a wide cell, and over a hole" {
  var reader = Reader.new(table_of(["a b", "wide+", "c", "d e"]))
  _ = reader.run(:go_to(12))
  expect hear(edit reader, [:cell(:down), :cell(:down), :cell(:up), :cell(:up)]) == [
    "row 2, column 1, wide",
    "row 4, column 2, e",
    "row 2, column 1, wide",
    "row 1, column 2, b",
  ]
}

test "editing a field in a wide cell doesn't cost the cursor its column" {
  elements = table_of(["a b", "+", "c d"])
  var reader =
    Reader.new(elements[..6] + [Element { id: 2, parent: 21, role: :text_box }] + elements[6..])
  _ = hear(edit reader, [:go_to(12), :cell(:down), :activate, :focus(2), :stop_editing])
  expect reader.run(:cell(:down)).outline == 32
}

test "the cursor keeps its row through a tall cell" {
  var reader = Reader.new(table_of(["a tall| b", "c d"]))
  _ = reader.run(:go_to(21))
  expect hear(edit reader, [:cell(:right), :cell(:right)])
    == ["row 1, column 2, tall", "row 2, column 3, d"]
}

test "a move by cell reads all of the cell, and outlines it" {
  var reader =
    Reader.new(table_of(["a b"]) + [Element { id: 2, parent: 12, role: :link, text: "c" }])
  _ = reader.run(:next)
  response = reader.run(:cell(:right))
  expect response.speech() == "column 2, b, c, link" and response.outline == 12
  expect reader.run(:next).position == Position { element: 2 }
}

test "a nested table doesn't capture moves across the outer one" {
  var reader = Reader.new(
    table_of(["a"]) + [
      Element { id: 12, parent: 10, role: :cell },
      Element { id: 2, parent: 12, role: :table },
      Element { id: 3, parent: 2, role: :generic },
      Element { id: 4, parent: 3, role: :row },
      Element { id: 5, parent: 4, role: :cell, text: "x" },
      Element { id: 6, parent: 4, role: :cell, text: "y" },
      Element { id: 13, parent: 10, role: :cell, text: "b" },
    ]
  )

  expect hear(edit reader, [:next, :cell(:right), :cell(:right), :previous, :cell(:left)]) == [
    "table with 1 row and 3 columns, row 1, column 1, a",
    "column 2, table with 1 row and 2 columns, row 1, column 1, x, y",
    "out of table, column 3, b",
    "column 2, table with 1 row and 2 columns, row 1, column 2, y",
    "column 1, x",
  ]
}

test "a hidden row isn't visited or counted" {
  elements = hiding(20, table_of(["a", "b", "c"]))
  var reader = Reader.new(elements)
  expect hear(edit reader, [:next, :cell(:down)])
    == ["table with 2 rows and 1 column, row 1, column 1, a", "row 2, c"]
}
