// Tries the rules about tables on random ones.
import browse { Command, Direction, Element, Reader, Response }
import random
import ./helpers { hiding, said, table_of }
import ./model { pick }
import ./table_model { Area, Slot }

// A user, and what they know of the table that they're in.
type TableUser {
  reader: Reader,
  page: List<Element>,
  areas: Map<Int, Area>,
  cells: List<Int> = [],
  headers: Map<Int, Text> = Map(),  // Each one's name, as the user last heard it.
  words_read: List<Text> = [],
  clicked_on: Int? = none,  // The item where they're waiting to hear what a click did.
}

fn TableUser.new(take page: List<Element>) -> TableUser {
  TableUser { reader: Reader.new(page), areas: table_model.areas(page), page }
}

// Returns true if a header that the user knew by other words was announced.
fn TableUser.expect_changed_headers(
  edit self,
  response: Response,
  are_new_words_due: Bool,
) -> Bool {
  around = table_model.cells_around(@page, @areas, response.position?.element)
  var headers = Map<Int, Text>(), changed = List<Text>(), was_reworded = false
  for id in around.flat_map(area => table_model.headers_of(@page, @areas, area)) {
    name = @reader.name_of(id) else panic("a header is on the page")
    headers[id] = if are_new_words_due { name } else { @headers.get(id) else name }
  }

  for id, name in headers.filter((id, name) => @headers.get(id) != name) {
    was_just_read = @cells.has(id) and name.words().all(word => @words_read.any(it => it == word))
    if name == "" or was_just_read { continue }
    changed.push(name)
    if @headers.has(id) { was_reworded = true }
  }

  expect said(response, [:header]) == changed
  cells = around.map(area => area.cell.id)
  if cells.last() != @cells.last() { @words_read = [] }
  if response.position?.element != @clicked_on { @clicked_on = none }
  @cells = cells
  @headers = headers
  was_reworded
}

fn words_in(response: Response) -> List<Text> {
  said(response, [:name, :value, :word]).join(" ").words().map(word => Text(word))
}

// A header's new words are due once the cursor lands on an item.
fn TableUser.run(edit self, command: Command) {
  was_on = @reader.position()?.element
  response = @reader.run(command)
  has_landed = response.position?.element != was_on
    or (not said(response, [:name, :role, :value]).is_empty() and command is not :repeat)
  _ = @expect_changed_headers(response, has_landed)
  @words_read.append(words_in(response))
  if response.action is some(:click(_)) { @clicked_on = was_on }
}

// They're also due in an update that speaks the item, or that follows a click.
fn TableUser.update(edit self, take page: List<Element>) {
  @page = page
  @areas = table_model.areas(@page)
  response = @reader.update(@page)
  var asker = copy @reader
  item = asker.run(:repeat).phrases
  has_spoken_item =
    response.phrases.filter(it => it.kind is not :notice).last_items(item.size) == item
  if @expect_changed_headers(response, has_spoken_item or @clicked_on is not none) {
    @clicked_on = none
  }

  if not words_in(response).is_empty() { @words_read = words_in(response) }
}

test "a walk around changing tables announces each header that changed, and no other" (seed: u32) {
  var rng = random.new(seed)
  original = table_model.random_tables(edit rng)
  var user = TableUser.new(original)
  for _ in 0..4 {
    for _ in 0..25 {
      user.run(pick<Command>(edit rng, [
        :next,
        :cell(pick(edit rng, Direction.all)),
        :go_to(rng.below(original.size)),
        model.random_command(edit rng),
      ]))
    }

    user.update(model.changed_page(edit rng, original))
  }
}

// Gives some headers other words or none, and now and then replaces an element.
fn reworded(edit rng: random.Rng, take page: List<Element>) -> List<Element> {
  for edit it in page {
    if it.role is :row_header | :column_header and rng.below(3) == 0 {
      it.text = pick<Text>(edit rng, ["", "b{it.id}", "c{it.id}"])
    }
  }

  model.with_new_id(page, rng.below(2 * page.size))
}

test "clicks and updates on one item announce each header that changed, and no other" (seed: u32) {
  var rng = random.new(seed)
  original = table_model.random_tables(edit rng)
  var user = TableUser.new(original)
  for control in original.filter(it => it.role is :check_box | :link).last_items(2) {
    user.run(:go_to(control.id))
    for _ in 0..6 {
      other = model.random_command(edit rng)
      user.run(pick<Command>(edit rng, [:activate, :activate, :repeat, :focus(control.id), other]))
      user.update(reworded(edit rng, original))
    }
  }
}

// The table's top row and left column are headers. Each cell's id is 100 + 10 * row + column.
test "a walk around a table announces a header exactly when its row or column changes" (seed: u32) {
  var page: List<Element> = [Element { id: 1, role: :table }]
  for row in 0..5 {
    page.push(Element { id: 10 + row, parent: 1, role: :row })
    for column in 0..4 {
      page.push(Element {
        id: 100 + 10 * row + column,
        parent: 10 + row,
        role: if row + column == 0 {
          :cell
        } else if row == 0 {
          :column_header
        } else if column == 0 {
          :row_header
        } else {
          :cell
        },
        text: "{row}-{column}",
      })
    }
  }

  var rng = random.new(seed), reader = Reader.new(page), row = 0, column = 0
  _ = reader.run(:next)

  // Each cell has two words, such as "1-" and "0". These are the ones that haven't been read.
  var unread = Set<Size>()
  for _ in 0..60 {
    response = reader.run(model.random_command(edit rng))
    id = try response.position?.element
    (new_row, new_column) = ((id - 100) / 10, id % 10)
    var changed = List<Text>()
    if new_row > 0 and new_column > 0 {
      if new_row != row or (column == 0 and not unread.is_empty()) { changed.push("{new_row}-0") }
      if new_column != column or (row == 0 and not unread.is_empty()) {
        changed.push("0-{new_column}")
      }
    }

    expect said(response, [:header]) == changed
    if (row, column) != (new_row, new_column) { unread = Set.of([0, 1]) }
    if response.phrases.any(it => it.kind is :name) { unread.clear() }
    if response.position?.word is some(word) { unread.swap_remove(word) }
    (row, column) = (new_row, new_column)
  }
}

test "a move by cell reaches the nearest cell in line, and says where that is" (seed: u32) {
  var rng = random.new(seed)
  page = table_model.random_tables(edit rng)
  areas = table_model.areas(page)
  var reader = Reader.new(page)
  for item in model.items_under(page, none) {
    _ = reader.run(:go_to(item))
    area = copy table_model.cells_around(page, areas, item).last() else {
      expect reader.run(:cell(:down)).obstacle == :not_in_cell
      continue
    }

    var slot = Slot { area, row: area.rows[0], column: area.columns[0] }
    for _ in 0..4 {
      // Something that's added above the table mustn't cost the cursor its row or column.
      if rng.below(8) == 0 {
        _ = reader.update([Element { id: -1, role: :separator }] + page)
      }

      (direction, was_at) = (pick(edit rng, Direction.all), reader.position())
      response = reader.run(:cell(direction))
      if table_model.step(areas, slot, direction) is some(next) {
        expect_arrival(page, response, slot.area, next.area)
        slot = next
      } else {
        expect response.obstacle == :edge_of_table and response.position == was_at
      }
    }
  }
}

fn expect_arrival(page: [Element], response: Response, left: Area, reached: Area) {
  expect response.obstacle is none and response.outline == reached.cell.id
  expect response.position?.element == model.first_item_in(page, reached.cell.id)

  // A table that's nested in the cell may add its own coordinates after these.
  var coordinates = List<Text>()
  (row, column) = (reached.rows[0], reached.columns[0])
  if row != left.rows[0] { coordinates.push("row {row + 1}") }
  if column != left.columns[0] { coordinates.push("column {column + 1}") }
  expect said(response, [:coordinate]).first_items(coordinates.size) == coordinates
}

// Returns a table in which nothing is hidden, and each cell has its own word.
fn plain_table(edit rng: random.Rng) -> List<Element> {
  var rows = List<Text>()
  for y in 0..=rng.below(7) {
    var row = Text()
    for x in 0..rng.below(6) {
      row.add(pick<Text>(edit rng, ["", "", "^", ">"]) + "r{y}c{x}")
      row.add(pick<Text>(edit rng, [" ", " ", " ", " ", "+ ", "| "]))
    }

    rows.push(row)
  }

  table_of(rows.map(row => row[..]))
}

fn headers_at(page: [Element], cell: Int) -> List<Text> {
  said(Reader.new(copy page).run(:go_to(cell)), [:header])
}

// This compares the package with itself, so that it can't share a mistake with the model.
test "hiding data changes no cell's headers, and hiding a header takes no other away" (seed: u32) {
  var rng = random.new(seed)
  full = plain_table(edit rng)
  for hidden in full[1..] {
    page = hiding(hidden.id, full)
    gone =
      page.filter(it => it.role is :column_header | :row_header and model.is_hidden(page, it.id))
    for cell in page.filter(it => model.cells.has(it.role) and not model.is_hidden(page, it.id)) {
      kept = headers_at(full, cell.id).filter(name => not gone.any(it => it.text == name))
      now = headers_at(page, cell.id)

      // A header may come back, if the one that replaced it has gone.
      expect now.filter(name => gone.is_empty() or kept.has(name)) == kept
      expect not gone.any(it => now.has(it.text))
    }
  }
}

data Tile { top: Size, left: Size, height: Size, width: Size, is_header: Bool = false }

fn Tile.covers(self, row: Int, column: Int) -> Bool {
  @top <= row < @top + @height and @left <= column < @left + @width
}

// Covers a rectangle with cells, most of them headers.
fn random_tiles(edit rng: random.Rng, rows: Size, columns: Size) -> List<Tile> {
  var tiles = List<Tile>()
  for top in 0..rows {
    for left in 0..columns {
      if tiles.any(it => it.covers(top, left)) { continue }
      has_room = left + 1 < columns and not tiles.any(it => it.covers(top, left + 1))
      width = if has_room and rng.below(4) == 0 { 2 } else { 1 }
      height = if top + 1 < rows and rng.below(6) == 0 { 2 } else { 1 }
      tiles.push(Tile { top, left, height, width, is_header: rng.below(3) > 0 })
    }
  }

  tiles
}

// Returns the last tile's headers. If the table is turned, they're row headers.
fn headers_of_last(given: [Tile], is_turned: Bool) -> List<Text> {
  tiles = given.map(it => if is_turned {
    Tile { ..it, top: it.left, left: it.top, height: it.width, width: it.height }
  } else {
    it
  })

  var page: List<Element> = [Element { id: -1, role: :table }]
  for row in 0..8 {
    page.push(Element { id: -2 - row, parent: -1, role: :row })
    for column in 0..8 {
      id = tiles.find_where(it => it.top == row and it.left == column) else continue
      page.push(Element {
        id,
        parent: -2 - row,
        role: if not tiles[id].is_header {
          :cell
        } else if is_turned {
          :row_header
        } else {
          :column_header
        },
        text: "{id}",
        row_span: u32(tiles[id].height),
        column_span: u32(tiles[id].width),
      })
    }
  }

  headers_at(page, tiles.size - 1)
}

// This compares the package with itself too.
test "a cell that spans has just the headers of the cells that it could be split into" (seed: u32) {
  var rng = random.new(seed)
  (rows, columns, is_turned) = (3 + rng.below(5), 2 + rng.below(4), rng.below(2) == 0)
  above = random_tiles(edit rng, rows, columns)
  narrow = List.filled_by(columns, left => Tile { top: rows, left, height: 1, width: 1 })
  for left in 0..columns {
    var expected = Set<Text>()
    for last in left..columns {
      expected.extend(headers_of_last(above + narrow[..last + 1], is_turned))
      wide = Tile { ..narrow[left], width: last - left + 1 }
      expect headers_of_last(above + narrow[..left] + [wide], is_turned).sorted()
        == expected.keys().sorted()
    }
  }
}
