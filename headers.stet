// Finds the headers of a table's cells, much as HTML does.
//
// They're found in the table as it would be if nothing were hidden. Closing up a section's hidden
// rows would stack its header on the next section's, and both would apply.
import ./grid { Area, Cell, Line }
import ./page { Page }

// A table's header cells, nearest to its far edge first. The row headers are transposed, so
// that one search upward serves for both kinds.
internal type Headers { of_columns: List<Area>, of_rows: List<Area> }

spec fn are_on(cells: [Area], page: Page) -> Bool {
  every cell in cells { cell.place < page.elements.size }
}

internal spec fn Headers.fit(self, page: Page) -> Bool {
  are_on(@of_columns, page) and are_on(@of_rows, page)
}

internal fn Headers.new(page: Page, cells: [Area]) -> Headers {
  proved require are_on(cells, page)

  claim result.fit(page)

  of_columns = cells.filter(cell => page.elements[cell.place].role is :column_header)
  of_rows = cells.filter(cell => page.elements[cell.place].role is :row_header).map(transposed)
  Headers { of_columns: lowest_first(of_columns), of_rows: lowest_first(of_rows) }
}

fn transposed(cell: Area) -> Area {
  Area { place: cell.place, top: cell.left, bottom: cell.right, left: cell.top, right: cell.bottom }
}

fn lowest_first(cells: [Area]) -> List<Area> { cells.sorted_by(cell => (-cell.bottom, -cell.left)) }

// Returns the places of the headers that a cell names. If it names none that exist, they're the row
// headers to its left and then the column headers above it, outermost first.
internal fn Headers.of(self, page: Page, cell: Cell) -> List<Size> {
  proved require @fit(page) and cell.place < page.elements.size

  claim every place in result { place < page.elements.size }

  element = page.elements[cell.place]
  named = element.headers.filter_map(id => page.place_of(id)).filter(place => place != cell.place)
  if not named.is_empty() { return named }

  headers_above(page, @of_rows, transposed(cell.area), element.role is :row_header)
    + headers_above(page, @of_columns, cell.area, element.role is :column_header)
}

// The rows of a run of headers in one column, with nothing between them.
data Stack { top: Line, bottom: Line }

// Headers that are stacked with nothing between them all apply. But once the search has passed a
// data cell, a header is replaced by any nearer one over the same columns, as happens when a long
// table repeats its header row. That's settled in each of the cell's columns, and a header applies
// if it does in any. A hidden header holds its stack together, but doesn't apply, and replaces
// nothing.
//
// So a header applies in a column if the nearest header over its own columns, which may be itself,
// is in the same stack there. The search goes upward, so it meets that nearest one first. It's
// never above the header, so it's in the header's stack just if it ends at or before the stack's
// bottom. And that's true of some column if it's true of the one whose stack reaches down furthest.
fn headers_above(page: Page, headers: [Area], cell: Area, is_header: Bool) -> List<Size> {
  proved require are_on(headers, page)

  claim every place in result {
    any header in headers { header.place == place }
  }

  above =
    headers.filter(it => it.right > cell.left and it.left < cell.right and it.bottom <= cell.top)
  bands = bands_of(cell, above)

  // The stack that the search has reached in each band. The cell itself starts the first, so that a
  // header cell doesn't replace those that rest on it.
  var stacks = List.filled(bands.size, Stack { top: cell.top, bottom: cell.bottom })

  // The bottom of the nearest exposed header over each run of columns, by that run's two edges.
  var nearest_bottoms = Map<(Line, Line), Line>()
  if is_header { nearest_bottoms[(cell.left, cell.right)] = cell.bottom }

  var found = List<Size>()
  for header in above {
    first = bands.partition_point(left => left < header.left)
    end = bands.partition_point(left => left < header.right)

    // In each of its bands, the header goes on top of the stack, or starts a new one after a gap.
    // This becomes the bottom of whichever of those stacks reaches down furthest.
    var stacked_down_to = header.bottom
    for band in first..end {
      edit stack = stacks[band]
      if header.bottom < stack.top { stack.bottom = header.bottom }
      stack.top = header.top
      stacked_down_to = max(stacked_down_to, stack.bottom)
    }

    if page.branches[header.place].is_hidden { continue }
    nearest = nearest_bottoms.get_or_insert((header.left, header.right), header.bottom)
    is_stacked_with_nearest = nearest <= stacked_down_to
    if is_stacked_with_nearest { found.push(header.place) }
  }

  found.reverse()
  found
}

// Divides a cell's columns, which may be billions, into bands that are under the same headers.
// Returns the first column of each, in order.
fn bands_of(cell: Area, headers: [Area]) -> List<Line> {
  var starts: List<Line> = [cell.left]
  for header in headers {
    if header.left > cell.left { starts.push(header.left) }
    if header.right < cell.right { starts.push(header.right) }
  }

  starts.sort()
  starts.dedup()
  starts
}
