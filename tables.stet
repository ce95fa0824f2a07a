// Finds a page's tables, and the slot and the headers of each cell.
import ./element { Role }
import ./grid { Cell, CellShape, Grid, RowShape, Spot }
import ./headers { Headers }
import ./page { Page, TreeError }

// `table` is the place of the table's element.
internal data TableSpot { table: Size, spot: Spot }

data Table { grid: Grid, headers: Headers }

// Both maps are keyed by an element's place.
internal type Tables { tables: Map<Size, Table> = Map(), cells: Map<Size, (Size, Cell)> = Map() }

// Every table that the cursor can be in is laid out, and has only cells that the cursor can reach.
internal spec fn Tables.fit(self, page: Page) -> Bool {
  @are_from(page) and every place in 0..page.elements.size {
    if is_open_table(page, place) { @has(place) }
  }
}

spec fn Tables.are_from(self, page: Page) -> Bool {
  (every place, table in @tables {
    is_open_table(page, place)
      and table.headers.fit(page)
      and every cell in table.grid.cells { is_open_cell(page, cell.place) }
  })
    and (every place, entry in @cells {
      @has(entry.0) and entry.1.place == place and is_open_cell(page, place)
    })
}

internal spec fn Tables.has(self, table: Size) -> Bool { @tables.has(table) }

spec fn is_open_table(page: Page, at: Int) -> Bool {
  page.is_reachable(at) and page.elements[at].role is :table
}

internal spec fn is_open_cell(page: Page, at: Int) -> Bool {
  page.is_reachable(at) and page.elements[at].role.kind is :cell
}

internal spec fn Tables.can_hold(self, page: Page, at: TableSpot) -> Bool {
  @has(at.table) and is_open_cell(page, at.spot.cell.place)
}

internal fn Tables.new(page: Page) -> Tables fails TreeError {
  claim if succeeds { result.fit(page) }

  var found = Tables {}
  for place, element in page.elements {
    invariant found.are_from(page)
    invariant every done in 0..place {
      if is_open_table(page, done) { found.has(done) }
    }

    if element.role is not :table or page.readings[place] is :hidden | :part_of(_) { continue }
    table = Table.new(page, place)
    for cell in table.grid.cells {
      invariant every at, entry in found.cells {
        (entry.0 == place or found.has(entry.0)) and entry.1.place == at and is_open_cell(page, at)
      }

      found.cells[cell.place] = (place, cell)
    }

    found.tables[place] = table
  }

  found
}

fn Table.new(page: Page, place: Size) -> Table fails TreeError {
  proved require is_open_table(page, place)

  claim if succeeds {
    result.headers.fit(page) and every cell in result.grid.cells { is_open_cell(page, cell.place) }
  }

  rows = parts(page, place, role => role is :row).map(row => row_shape(page, row))
  laid_out = grid.lay_out(rows) catch _ { fail TreeError.table_too_wide(page.elements[place].id) }
  Table { headers: Headers.new(page, laid_out.areas), grid: laid_out }
}

fn row_shape(page: Page, row: Size) -> RowShape {
  proved require row < page.elements.size and page.whole_item(row) is none

  claim every shape in result.cells {
    shape.place < page.elements.size and (shape.is_hidden or is_open_cell(page, shape.place))
  }

  cells = parts(page, row, role => role.kind is :cell).map(place => CellShape {
    place,
    row_span: page.elements[place].row_span,
    column_span: page.elements[place].column_span,
    is_hidden: page.branches[place].is_hidden,
  })

  RowShape { cells, is_hidden: page.branches[row].is_hidden }
}

// Finds a table's rows or a row's cells. It looks inside wrappers, such as a group of rows, but not
// inside another table, row or cell, or an item that's read whole.
fn parts(page: Page, top: Size, is_wanted: fn(Role) -> Bool) -> List<Size> {
  proved require top < page.elements.size and page.whole_item(top) is none

  claim every at in result {
    at < page.elements.size
      and is_wanted(page.elements[at].role)
      and page.readings[at] is not :part_of(_)
  }

  var found = List<Size>(), at = top + 1
  while at < page.branches[top].end {
    invariant top < at and every outer in (top + 1)..min(at, page.elements.size) {
      if page.readings[outer] is :whole { page.branches[outer].end <= at }
    }

    role = page.elements[at].role
    if is_wanted(role) { found.push(at) }
    is_closed = role is :table | :row or role.kind is :cell or page.readings[at] is :whole
    at = if is_closed { page.branches[at].end } else { at + 1 }
  }

  found
}

fn Tables.table(self, place: Size) -> read Table {
  proved require @has(place)

  @tables[place]
}

internal fn Tables.grid(self, table: Size) -> read Grid {
  proved require @has(table)

  @table(table).grid
}

// Returns the places of a cell's headers.
internal fn Tables.headers_of(self, page: Page, at: TableSpot) -> List<Size> {
  proved require @fit(page) and @can_hold(page, at)

  claim never panics
  claim terminates
  claim every place in result { place < page.elements.size }

  @table(at.table).headers.of(page, at.spot.cell)
}

// Returns a cell's top left slot, or none if the element isn't a cell in a table's row.
internal fn Tables.spot_of(self, place: Size) -> TableSpot? {
  (table, cell) = try @cells.get(place)
  TableSpot { table, spot: Spot { cell, row: cell.top, column: cell.left } }
}

// The same, for the innermost cell around an item.
internal fn Tables.spot_around(self, page: Page, item: Size) -> TableSpot? {
  proved require @fit(page) and item < page.elements.size

  claim if result is some(found) {
    @can_hold(page, found) and page.holds(found.spot.cell.place, item)
  }

  claim if result is some(found) { @spot_of(found.spot.cell.place) == found }
  claim every inner in ((result?.spot.cell.place else -1) + 1)..=item {
    if page.holds(inner, item) { @spot_of(inner) is none }
  }

  var place = item
  loop {
    if @spot_of(place) is some(spot) { return spot }
    place = try page.branches[place].parent
  }
}

// Returns the place of the innermost cell around every element. On a deep page, that's far quicker
// than asking about many items one by one.
internal fn Tables.nearest_cells(self, page: Page) -> List<Size?> {
  claim result.size == page.elements.size and @are_nearest(result, page)

  var nearest = List<Size?>()
  for at, branch in page.branches {
    invariant nearest.size == at and @are_nearest(nearest, page)

    above = if branch.parent is some(parent) { nearest[parent] } else { none }
    nearest.push(if @cells.has(at) { at } else { above })
  }

  nearest
}

spec fn Tables.are_nearest(self, cells: [Size?], page: Page) -> Bool {
  every at, cell in cells {
    (if cell is some(place) { page.holds(place, at) and @cells.has(place) })
      and every outer in 0..=at {
        if page.holds(outer, at) and @cells.has(outer) { outer <= (cell else -1) }
      }
  }
}
