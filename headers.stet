// Finds the headers of a table's cells, much as HTML does.
import ./grid { Cell }
import ./page { Page }

// A table's exposed header cells, nearest to its far edge first. The row headers are transposed, so
// that one search upward serves for both kinds.
internal type Headers { of_columns: List<Cell>, of_rows: List<Cell> }

spec fn are_on(cells: [Cell], page: Page) -> Bool {
  every cell in cells { cell.place < page.elements.size }
}

internal spec fn Headers.fit(self, page: Page) -> Bool {
  are_on(@of_columns, page) and are_on(@of_rows, page)
}

internal fn Headers.new(page: Page, cells: [Cell]) -> Headers {
  proved require are_on(cells, page)

  claim result.fit(page)

  of_columns = cells.filter(cell => page.elements[cell.place].role is :column_header)
  of_rows = cells.filter(cell => page.elements[cell.place].role is :row_header).map(transposed)
  Headers { of_columns: lowest_first(of_columns), of_rows: lowest_first(of_rows) }
}

fn transposed(cell: Cell) -> Cell {
  Cell { place: cell.place, top: cell.left, bottom: cell.right, left: cell.top, right: cell.bottom }
}

fn lowest_first(cells: [Cell]) -> List<Cell> { cells.sorted_by(cell => (-cell.bottom, -cell.left)) }

// Returns the places of the headers that a cell names. If it names none that exist, they're the row
// headers to its left and then the column headers above it, outermost first.
internal fn Headers.of(self, page: Page, cell: Cell) -> List<Size> {
  proved require @fit(page) and cell.place < page.elements.size

  claim every place in result { place < page.elements.size }

  element = page.elements[cell.place]
  named = element.headers.filter_map(id => page.place_of(id)).filter(place => place != cell.place)
  if not named.is_empty() { return named }

  headers_above(@of_rows, transposed(cell), element.role is :row_header)
    + headers_above(@of_columns, cell, element.role is :column_header)
}

// Headers that are stacked with nothing between them all apply. But once the search has passed a
// data cell, a header is replaced by any nearer one over the same columns, as happens when a long
// table repeats its header row.
fn headers_above(headers: [Cell], cell: Cell, is_header: Bool) -> List<Size> {
  claim every place in result {
    any header in headers { header.place == place }
  }

  var found = List<Size>(), stack_top = cell.top
  var stack = List<(Int, Int)>(), replaced = Set<(Int, Int)>()
  if is_header { stack.push((cell.left, cell.right)) }
  for header in headers {
    if header.bottom > cell.top or header.right <= cell.left or header.left >= cell.right {
      continue
    }

    if header.bottom < stack_top {
      replaced.extend(stack)
      stack.clear()
    }

    stack_top = min(stack_top, header.top)
    if replaced.has((header.left, header.right)) { continue }
    stack.push((header.left, header.right))
    found.push(header.place)
  }

  found.reverse()
  found
}
