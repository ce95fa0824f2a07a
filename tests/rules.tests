// Tries the rules in NOTES.md on random pages.
import browse { Command, Element, Position, Reader, Response }
import random
import ./helpers { said }
import ./model
import ./table_model { around, count_kept }

// Repeats a command until it's refused, and returns where the cursor was after each move.
fn walk(edit reader: Reader, command: Command) -> List<Position> {
  var positions = List<Position>()
  loop {
    response = reader.run(command)
    if response.obstacle is not none { return positions }
    positions.push(response.position else panic("a move ends somewhere"))
  }
}

test "reading forward reaches each item once, and reading backward reverses that" (seed: u32) {
  var rng = random.new(seed)
  page = model.random_page(edit rng)
  var reader = Reader.new(page)
  forward = walk(edit reader, :next)
  expect forward.map(it => it.element) == model.items_under(page, none)
  expect forward.last_items(1) + walk(edit reader, :previous) == forward.reversed()
}

test "the same holds of words" (seed: u32) {
  var rng = random.new(seed)
  page = model.random_page(edit rng)
  var reader = Reader.new(page)
  forward = walk(edit reader, :next_word)
  expect Set.of(forward).size == forward.size
  expect forward.filter(it => (it.word else 0) == 0).map(it => it.element)
    == model.items_under(page, none)
  expect forward.last_items(1) + walk(edit reader, :previous_word) == forward.reversed()
}

// This doesn't ask the model what an item is, so that it can't share a mistake with the code.
test "every exposed control is reached, unless it's in a graphic or a password box" (seed: u32) {
  var rng = random.new(seed)
  page = model.random_page(edit rng)
  var reader = Reader.new(page)
  reached = walk(edit reader, :next).map(it => it.element)
  for control in page.filter(it => model.is_control(it.role)) {
    is_shut_in = model.given_lineage(page, control.id)[1..].any(it => {
      it.role is :password_box | :image | :separator | :progress_bar
    })

    expect reached.has(control.id) == not (is_shut_in or model.is_hidden(page, control.id))
  }
}

test "jumps reach the first item of every heading, in both directions" (seed: u32) {
  var rng = random.new(seed)
  page = model.random_page(edit rng)
  var starts = List<Int>(), begun = Set<Int>()
  for item in model.items_under(page, none) {
    headings = model.lineage(page, item).filter(it => it.role is :heading).map(it => it.id)
    if headings.any(id => not begun.has(id)) { starts.push(item) }
    begun.extend(headings)
  }

  var reader = Reader.new(page)
  forward = walk(edit reader, :next_of(:heading))
  expect forward.map(it => it.element) == starts
  expect forward.last_items(1) + walk(edit reader, :previous_of(:heading)) == forward.reversed()
}

// `depth` is how many containers the user has been told that they're in.
fn expect_sound(page: [Element], response: Response, edit depth: Int) {
  depth += response.phrases.count(it => it.kind is :entered)
    - response.phrases.count(it => it.kind is :left)
  position = response.position else {
    expect depth == 0 and response.keys_go_to is none and response.outline is none
    return
  }

  expect model.items_under(page, none).has(position.element)
  expect depth == model.containers_around(page, position.element).size
  expect response.outline is some(id) and not model.is_hidden(page, id)
  if response.keys_go_to is some(id) {
    lineage = model.lineage(page, id)
    expect id == position.element and model.fields.has(lineage[0].role)
    expect not lineage[0].is_read_only and not model.is_disabled(page, id)
  }
}

// Counts the containers that an update has renamed with the cursor still in them.
fn count_renamed(old_page: [Element], before: Reader, page: [Element], after: Reader) -> Int {
  was_in = around(old_page, table_model.areas(old_page).keys(), before)
  kept = count_kept(was_in, around(page, table_model.areas(page).keys(), after))
  was_in[..kept].count(
    it => model.is_container(it.role) and before.name_of(it.id) != after.name_of(it.id)
  )
}

test "any run of commands and updates leaves the cursor on an item" (seed: u32) {
  var rng = random.new(seed)
  var page = model.random_page(edit rng)
  var reader = Reader.new(page), depth = 0
  for _ in 0..12 {
    for _ in 0..8 {
      expect_sound(page, reader.run(model.random_command(edit rng)), edit depth)
    }

    (was_at, was_editing) = (reader.position(), reader.keys_go_to())
    (old_page, before) = (page, reader)
    page = model.changed_page(edit rng, page)
    response = reader.update(page)

    // A renamed container is spoken as on the way in, though the user is already in it.
    if response.keys_go_to is none { depth -= count_renamed(old_page, before, page, reader) }
    expect_sound(page, response, edit depth)
    expect response.keys_go_to is none or response.keys_go_to == was_editing
    if was_at is some(position) {
      items = model.items_under(page, none)
      expect (response.position is none) == items.is_empty()
      if items.has(position.element) { expect response.position?.element == position.element }
    }
  }
}

// The table's top row and left column are headers. Each cell's id is 100 + 10 * row + column.
test "a walk around a table announces a header exactly when its row or column changes" (seed: u32) {
  var page: List<Element> = [Element { id: 1, role: :table }]
  for row in 0..5 {
    page.push(Element { id: 10 + row, parent: 1, role: :row })
    for column in 0..4 {
      page.push(Element {
        id: 100 + 10 * row + column,
        parent: 10 + row,
        role: if row + column == 0 {
          :cell
        } else if row == 0 {
          :column_header
        } else if column == 0 {
          :row_header
        } else {
          :cell
        },
        text: "{row}-{column}",
      })
    }
  }

  var rng = random.new(seed), reader = Reader.new(page), row = 0, column = 0
  _ = reader.run(:next)

  // Each cell has two words, such as "1-" and "0". These are the ones that haven't been read.
  var unread = Set<Size>()
  for _ in 0..60 {
    response = reader.run(model.random_command(edit rng))
    id = try response.position?.element
    (new_row, new_column) = ((id - 100) / 10, id % 10)
    var changed = List<Text>()
    if new_row > 0 and new_column > 0 {
      if new_row != row or (column == 0 and not unread.is_empty()) { changed.push("{new_row}-0") }
      if new_column != column or (row == 0 and not unread.is_empty()) {
        changed.push("0-{new_column}")
      }
    }

    expect said(response, [:header]) == changed
    if (row, column) != (new_row, new_column) { unread = Set.of([0, 1]) }
    if response.phrases.any(it => it.kind is :name) { unread.clear() }
    if response.position?.word is some(word) { unread.swap_remove(word) }
    (row, column) = (new_row, new_column)
  }
}
