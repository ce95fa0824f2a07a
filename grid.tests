type Small = u32 where 1 <= it <= 3
data Sketch { row_span: Small, column_span: Small, is_hidden: Bool, starts_row: Bool }

fn shape(place: Size, row_span: Span = 1, column_span: Span = 1) -> CellShape {
  CellShape { place, row_span, column_span, is_hidden: false }
}

fn row(cells: [CellShape]) -> RowShape { RowShape { cells: copy cells, is_hidden: false } }

fn hidden_row(cells: [CellShape]) -> RowShape {
  RowShape { cells: cells.map(cell => CellShape { ..cell, is_hidden: true }), is_hidden: true }
}

// Writes each slot's place, or a dot if it's empty.
fn drawn(grid: Grid) -> List<Text> {
  List.filled_by(
    grid.rows,
    y => List
      .filled_by(grid.columns, x => {
        cell = grid.cells.first_where(it => it.top <= y < it.bottom and it.left <= x < it.right)
        if cell is some(found) { "{found.place}" } else { "." }
      })
      .join(""),
  )
}

test "a cell goes in the first column that's free" {
  expect drawn(lay_out([
    row([shape(1, row_span: 2), shape(2, column_span: 2)]),
    row([shape(3), shape(4, row_span: 9)]),
    row([shape(5)]),
  ])) == ["122", "134", "5.4"]
}

test "a wide cell stops at one that hangs down from above" {
  expect drawn(lay_out([
    row([shape(1), shape(2, row_span: 2)]),
    row([shape(3, column_span: 3), shape(4)]),
  ])) == ["12.", "324"]
}

test "hiding a cell or a row leaves the others under their own headers" {
  expect drawn(lay_out([
    row([CellShape { ..shape(0), is_hidden: true }, shape(1)]),
    row([shape(2, row_span: 2), shape(3)]),
    hidden_row([shape(4)]),
    row([shape(5), shape(6)]),
  ])) == [".1", "23", "56"]
}

test "the largest spans take no room" {
  grid = lay_out([row([shape(1, 0xffff_ffff, 0xffff_ffff), shape(2)]), row([shape(3)])])
  expect grid.rows == 2 and grid.columns == 0x1_0000_0000
  area = Area { place: 3, top: 1, bottom: 2, left: 0xffff_ffff, right: 1 << 32 }
  expect grid.cells[2]
    == Cell { place: 3, top: 1, bottom: 2, left: 0xffff_ffff, right: 1 << 32, area }
}

test "a cell is refused once the last column has been taken" {
  var gaps = Heap.of([Gap { left: max_columns - 1, right: max_columns }], is_left_of)
  expect take_columns(edit gaps, 0xffff_ffff) == Gap { left: max_columns - 1, right: max_columns }
  expect take_columns(edit gaps, 1) fails TooWide {}
}

// Lays cells out by filling in slots one at a time.
fn drawn_slowly(rows: [RowShape]) -> List<Text> {
  var slots = Map<(Int, Int), Text>(), width = 0
  for y, each_row in rows {
    var x = 0
    for cell in each_row.cells {
      while slots.has((x, y)) { x += 1 }
      for _ in 0..cell.column_span {
        if slots.has((x, y)) { break }
        for down in 0..cell.row_span {
          slots[(x, y + down)] = if cell.is_hidden { "." } else { "{cell.place}" }
        }

        x += 1
      }
    }

    width = max(width, x)
  }

  var lines = List.filled(rows.size, Text())
  for x in 0..width {
    column: List<Text> = List.filled_by(rows.size, y => slots.get((x, y)) else ".")
    if column.all(slot => slot == ".") { continue }
    for y, slot in column { lines[y].add(slot) }
  }

  lines
}

test "the layout agrees with filling in slots" (sketches: List<Sketch>) {
  var rows: List<RowShape> = [row([])]
  for place, sketch in sketches {
    if sketch.starts_row { rows.push(row([])) }
    cell = shape(place, sketch.row_span, sketch.column_span)
    rows[rows.size - 1].cells.push(CellShape { ..cell, is_hidden: sketch.is_hidden })
  }

  expect drawn(lay_out(rows)) == drawn_slowly(rows)
}
