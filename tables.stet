// Finds a page's tables, and the slot and the headers of each cell.
import ./element { Role }
import ./grid { Cell, CellShape, Grid, RowShape, Spot }
import ./headers { Headers }
import ./page { Page, TreeError }

// `table` is the place of the table's element.
internal data TableSpot { table: Size, spot: Spot }

data Table { grid: Grid, headers: Headers }

// Both maps are keyed by an element's place.
internal type Tables { tables: Map<Size, Table> = Map(), cells: Map<Size, (Size, Cell)> = Map() }

internal fn Tables.new(page: Page) -> Tables fails TreeError {
  var found = Tables {}
  for place, element in page.elements {
    if element.role is not :table or page.readings[place] is :hidden | :part_of(_) { continue }
    rows = parts(page, place, role => role is :row).map(row => row_shape(page, row))
    laid_out = grid.lay_out(rows) catch _ { fail TreeError.table_too_wide(element.id) }
    for cell in laid_out.cells { found.cells[cell.place] = (place, cell) }
    found.tables[place] = Table { headers: Headers.new(page, laid_out.cells), grid: laid_out }
  }

  found
}

fn row_shape(page: Page, row: Size) -> RowShape {
  cells = parts(page, row, role => role.kind is :cell).map(place => CellShape {
    place,
    row_span: page.elements[place].row_span,
    column_span: page.elements[place].column_span,
    is_hidden: page.branches[place].is_hidden,
  })

  RowShape { cells, is_hidden: page.branches[row].is_hidden }
}

// Finds a table's rows or a row's cells. It looks inside wrappers, such as a group of rows, but not
// inside another table, row or cell, or an item that's read whole.
fn parts(page: Page, top: Size, is_wanted: fn(Role) -> Bool) -> List<Size> {
  var found = List<Size>(), at = top + 1
  while at < page.branches[top].end {
    role = page.elements[at].role
    if is_wanted(role) { found.push(at) }
    is_closed = role is :table | :row or role.kind is :cell or page.readings[at] is :whole
    at = if is_closed { page.branches[at].end } else { at + 1 }
  }

  found
}

fn Tables.table(self, place: Size) -> read Table {
  @tables.get(place) else panic("every exposed table is laid out")
}

internal fn Tables.grid(self, table: Size) -> read Grid { @table(table).grid }

// Returns the places of a cell's headers.
internal fn Tables.headers_of(self, page: Page, at: TableSpot) -> List<Size> {
  @table(at.table).headers.of(page, at.spot.cell)
}

// Returns a cell's top left slot, or none if the element isn't a cell in a table's row.
internal fn Tables.spot_of(self, place: Size) -> TableSpot? {
  (table, cell) = try @cells.get(place)
  TableSpot { table, spot: Spot { cell, row: cell.top, column: cell.left } }
}

// The same, for the innermost cell around an item.
internal fn Tables.spot_around(self, page: Page, item: Size) -> TableSpot? {
  var place = item
  loop {
    if @spot_of(place) is some(spot) { return spot }
    place = try page.branches[place].parent
  }
}
