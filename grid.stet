// Lays a table's cells out in rows and columns.
//
// A cell is a rectangle, and no slot is stored, so a span of a billion costs no more than one of 2.
import ./element { Span }

// This leaves room to add a span. It would take a billion of the widest cells to reach it.
const max_columns = 1 << 62

// The number of a row or a column, counting from 0.
internal type Line = Int where 0 <= it <= max_columns

internal data TooWide {}

// A cell as the toolkit gave it. `place` is its element's place in the page.
internal data CellShape { place: Size, row_span: Span, column_span: Span, is_hidden: Bool }
internal data RowShape { cells: List<CellShape>, is_hidden: Bool }

// Where a cell would be if nothing were hidden. `bottom` and `right` are just past it.
internal data Area { place: Size, top: Line, bottom: Line, left: Line, right: Line }

// Where the user finds a cell, once the hidden rows and columns have been closed up.
internal data Cell { place: Size, top: Line, bottom: Line, left: Line, right: Line, area: Area }

// Both lists are in reading order, and no two of their entries overlap. `cells` has only the
// exposed cells, while `areas` has them all.
internal data Grid { rows: Int, columns: Int, cells: List<Cell>, areas: List<Area> }

// A run of columns that no cell is using.
data Gap { left: Line, right: Line } where left <= right

fn is_left_of(a: Gap, b: Gap) -> Bool { a.left < b.left }

spec fn are_exposed_in(cells: [Cell], rows: [RowShape]) -> Bool {
  every cell in cells {
    any row in rows {
      any shape in row.cells { shape.place == cell.place and not shape.is_hidden }
    }
  }
}

spec fn are_in(areas: [Area], rows: [RowShape]) -> Bool {
  every area in areas {
    any row in rows {
      any shape in row.cells { shape.place == area.place }
    }
  }
}

// Hidden cells and rows are laid out with the rest, and only then closed up. Otherwise hiding one
// would slide its neighbors under the wrong headers.
internal fn lay_out(rows: [RowShape]) -> Grid fails TooWide {
  claim if succeeds {
    are_exposed_in(result.cells, rows) and are_in(result.areas, rows)
  }

  exposed_above = count_exposed_above(rows)
  var gaps = Heap.of([Gap { left: 0, right: max_columns }], is_left_of)
  var freed_at = List.filled(rows.size + 1, List<Gap>()), cells = List<Cell>(), areas = List<Area>()
  for top, row in rows {
    invariant are_exposed_in(cells, rows) and are_in(areas, rows)
    invariant every cell in cells { cell.left <= cell.right }

    for gap in freed_at[top] { gaps.push(gap, is_left_of) }
    for shape in row.cells {
      taken = take_columns(edit gaps, shape.column_span)
      bottom = min(top + shape.row_span, rows.size)
      freed_at[bottom].push(taken)
      area = Area { place: shape.place, top, bottom, left: taken.left, right: taken.right }
      areas.push(area)
      if shape.is_hidden { continue }
      cells.push(Cell {
        place: shape.place,
        top: exposed_above[top],
        bottom: exposed_above[bottom],
        left: taken.left,
        right: taken.right,
        area,
      })
    }
  }

  (closed_up, columns) = close_empty_columns(cells)
  Grid { rows: exposed_above[rows.size], columns, cells: closed_up, areas }
}

// Counts the exposed rows above each row, and then in the whole table.
fn count_exposed_above(rows: [RowShape]) -> List<Size> {
  claim result.size == rows.size + 1

  var counts: List<Size> = [0], count = 0
  for row in rows {
    if not row.is_hidden { count += 1 }
    counts.push(count)
  }

  counts
}

// Takes the leftmost free columns, stopping short at a cell that hangs down from an earlier row.
fn take_columns(edit gaps: Heap<Gap>, wanted: Span) -> Gap {
  var gap = gaps.pop(is_left_of) else fail TooWide {}
  right = gap.left + wanted
  while gap.right < right and gaps.peek() is some(next) and next.left == gap.right {
    gap.right = next.right
    gaps.pop(is_left_of)
  }

  if gap.right > right { gaps.push(Gap { left: right, right: gap.right }, is_left_of) }
  Gap { left: gap.left, right: min(gap.right, right) }
}

// Returns the cells without the columns that none of them is in, and how many columns are left.
fn close_empty_columns(cells: [Cell]) -> (List<Cell>, Int) {
  proved require every cell in cells { cell.left <= cell.right }

  claim result.0.size == cells.size and every at, cell in result.0 { cell.place == cells[at].place }

  var from_left = List.filled_by(cells.size, index => index)
  from_left.sort_by_int(index => cells[index].left)
  var closed_up = copy cells, reached = 0, removed = 0
  for at, index in from_left {
    // The cells are taken from the left, so none is moved past the table's edge.
    invariant every later in at..from_left.size { removed <= cells[from_left[later]].left }

    cell = cells[index]
    if cell.left > reached { removed += cell.left - reached }
    reached = max(reached, cell.right)
    closed_up[index] = Cell { ..cell, left: cell.left - removed, right: cell.right - removed }
  }

  (closed_up, reached - removed)
}

pub type Direction = up | down | left | right

// Where the cursor is in a grid. A cell may cover several slots, and remembering which of them was
// reached keeps the cursor in its own column or row as it passes through.
internal data Spot { cell: Cell, row: Line, column: Line }

// The spot is as far down and across its cell as an earlier one was, if the cell reaches that far.
internal spec fn Spot.is_like(self, was: Spot) -> Bool {
  (down, across) = (was.row - was.cell.top, was.column - was.cell.left)
  (if 0 <= down < @cell.bottom - @cell.top { @row == @cell.top + down })
    and (if 0 <= across < @cell.right - @cell.left { @column == @cell.left + across })
}

// Returns the same slot of a cell that has been laid out again. If the cell no longer has that row
// or column, its first one is used.
internal fn Spot.carried_to(self, cell: Cell) -> Spot {
  claim result.cell == cell and result.is_like(self)

  (down, across) = (@row - @cell.top, @column - @cell.left)
  Spot {
    cell,
    row: if 0 <= down < cell.bottom - cell.top { cell.top + down } else { cell.top },
    column: if 0 <= across < cell.right - cell.left { cell.left + across } else { cell.left },
  }
}

// A cell that's in line with a spot, and wholly to one side of the spot's own cell.
spec fn Spot.faces(self, direction: Direction, other: Cell) -> Bool {
  match direction {
    :up => other.left <= @column < other.right and other.bottom <= @cell.top
    :down => other.left <= @column < other.right and other.top >= @cell.bottom
    :left => other.top <= @row < other.bottom and other.right <= @cell.left
    :right => other.top <= @row < other.bottom and other.left >= @cell.right
  }
}

internal spec fn Grid.ends_at(self, start: Spot, direction: Direction) -> Bool {
  every cell in @cells { not start.faces(direction, cell) }
}

// A step passes over no cell, and stays in its column or row.
internal spec fn Grid.is_step(self, start: Spot, direction: Direction, end: Spot) -> Bool {
  @cells.has(end.cell)
    and start.faces(direction, end.cell)
    and (if direction is :up | :down { end.column == start.column } else { end.row == start.row })
    and every other in @cells {
      if start.faces(direction, other) {
        match direction {
          :up => other.bottom <= end.cell.bottom
          :down => other.top >= end.cell.top
          :left => other.right <= end.cell.right
          :right => other.left >= end.cell.left
        }
      }
    }
}

// Returns the nearest cell in a direction, passing over any holes.
internal fn Grid.step(self, start: Spot, direction: Direction) -> Spot? {
  claim if result is some(end) {
    @is_step(start, direction, end)
  } else {
    @ends_at(start, direction)
  }

  ahead = @cells.filter(cell => distance(start, direction, cell) is not none)
  cell = try ahead.min_by(it => distance(start, direction, it) else never)
  match direction {
    :up | :down => Spot { cell, row: cell.top, column: start.column }
    :left | :right => Spot { cell, row: start.row, column: cell.left }
  }
}

// Counts the slots between the two cells, or returns none if `cell` isn't in that direction.
fn distance(start: Spot, direction: Direction, cell: Cell) -> Int? {
  is_in_column = cell.left <= start.column < cell.right
  is_in_row = cell.top <= start.row < cell.bottom
  (is_in_line, between) = match direction {
    :up => (is_in_column, start.cell.top - cell.bottom)
    :down => (is_in_column, cell.top - start.cell.bottom)
    :left => (is_in_row, start.cell.left - cell.right)
    :right => (is_in_row, cell.left - start.cell.right)
  }

  if is_in_line and between >= 0 { between } else { none }
}
