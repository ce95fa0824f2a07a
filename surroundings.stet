// Says what's changed around the cursor, by comparing where it was with where it is.
part header_promises

import ./element { Id, Role }
import ./names
import ./page { Page }
import ./speech { Phrase, headers_among, say }
import ./tables { Tables }
import ./words

// A container, a row, a list item or a cell that the cursor is inside. It's compared by id, so that
// it can be compared with one from before an update.
internal data Frame { place: Size, id: Id, role: Role, cell: CellFrame? }

// Returns false for one that only gives its states and description.
fn Frame.is_announced(self) -> Bool { @role.is_container() or @cell is not none }

// The row and the column count from 1.
internal data CellFrame { table: Id, row: Int, column: Int, headers: List<Header> }
internal data Header { place: Size, id: Id }

// What's said again of an element that the cursor was already inside.
internal type Retelling = details | name_and_details

// What the user has been told about where they are.
internal type Surroundings {
  internal readonly frames: List<Frame> = [],

  // The headers of those frames, each with the name that the user knows it by. An update may have
  // reworded it since.
  internal readonly heard: Map<Id, Text> = Map(),

  // What has been read since the cursor came into its cell. If that's a header, this decides
  // whether it still has to be announced.
  internal readonly read_in_cell: Set<Text> = Set(),
}

internal fn Surroundings.new() -> Surroundings { Surroundings {} }

// Says what changes on the way to an item. The surroundings may be those of an earlier page. If
// it's quiet, a header that has only been reworded is left for a later move. The elements in
// `retold` are spoken even if the cursor was already inside them.
internal fn Surroundings.move_to(
  edit self,
  page: Page,
  tables: Tables,
  item: Size,
  is_quiet: Bool = false,
  retold: Map<Id, Retelling> = Map(),
) -> List<Phrase> {
  proved require tables.fit(page) and page.has_item_at(item)

  claim are_on(@frames, page) and surround(@frames, page, tables, item)
  claim headers_among(result) == (old self).changed(page, headers_in_frames(@frames), is_quiet)
  claim (old self).learn(@heard, page, headers_in_frames(@frames), is_quiet)
  claim @has_only_read(old self, [])

  frames = frames_around(page, tables, item)
  (changes, heard) = describe_change(page, tables, self, frames, is_quiet, retold)
  if innermost_cell(frames) != innermost_cell(@frames) { @read_in_cell.clear() }
  @frames = frames
  @heard = heard
  changes
}

// Says all that's around the cursor, whatever the user has been told.
internal fn Surroundings.describe_all(edit self, page: Page, tables: Tables) -> List<Phrase> {
  proved require tables.fit(page) and are_on(@frames, page)

  claim @frames == old @frames and identical(@read_in_cell, old @read_in_cell)
  claim headers_among(result) == Surroundings.new().changed(page, headers_in_frames(@frames), false)
  claim Surroundings.new().learn(@heard, page, headers_in_frames(@frames), false)

  (phrases, heard) = describe_change(page, tables, Surroundings.new(), @frames)
  @heard = heard
  phrases
}

// Returns true if some phrases announce a header that the user used to know by other words.
internal fn Surroundings.was_told_of_rewording(self, before: Surroundings, said: [Phrase]) -> Bool {
  @heard.any((id, name) => {
    before.heard.get(id) is some(known)
      and known != name
      and said.any(phrase => phrase.kind is :header and phrase.text == name)
  })
}

internal fn Surroundings.note_as_read(edit self, phrases: [Phrase]) {
  claim @frames == old @frames and identical(@heard, old @heard)
  claim every text in @read_in_cell { (old @read_in_cell).has(text) or are_content(phrases, text) }

  if innermost_cell(@frames) is none { return }
  for phrase in phrases {
    if phrase.is_content() { @read_in_cell.add(phrase.text) }
  }
}

internal fn Surroundings.forget_what_was_read(edit self) { @read_in_cell.clear() }

internal spec fn are_on(frames: [Frame], page: Page) -> Bool {
  every frame in frames {
    page.is_reachable(frame.place)
      and frame.role == page.elements[frame.place].role
      and if frame.cell is some(cell) { has_headers_on(cell, page) }
  }
}

spec fn has_headers_on(cell: CellFrame, page: Page) -> Bool {
  every header in cell.headers {
    header.place < page.elements.size and header.id == page.elements[header.place].id
  }
}

// Returns the frames around an item, outermost first.
fn frames_around(page: Page, tables: Tables, item: Size) -> List<Frame> {
  proved require tables.fit(page) and page.has_item_at(item)

  claim are_on(result, page) and surround(result, page, tables, item)

  var frames = List<Frame>(), next: Size? = item
  while next is some(place) {
    decreases (next else -1) + 1
    invariant are_on(frames, page) and if next is some(outer) { page.holds(outer, item) }
    invariant every frame in frames {
      page.holds(frame.place, item) and frame.is_true_to(page, tables)
    }

    invariant every passed in ((next else -1) + 1)..page.elements.size {
      if page.holds(passed, item) and tables.spot_of(passed) is not none {
        any frame in frames { frame.place == passed }
      }
    }

    element = page.elements[place]
    cell = cell_frame(page, tables, place)
    if element.role.frames_items() {
      frames.push(Frame { place, id: element.id, role: element.role, cell })
    }

    next = page.branches[place].parent
  }

  frames.reverse()
  frames
}

fn cell_frame(page: Page, tables: Tables, place: Size) -> CellFrame? {
  proved require tables.fit(page)

  claim if result is some(cell) { has_headers_on(cell, page) }

  found = try tables.spot_of(place)
  table = page.elements[found.table].id
  headers = tables.headers_of(page, found).map(at => Header { place: at, id: page.elements[at].id })
  CellFrame { table, row: found.spot.row + 1, column: found.spot.column + 1, headers }
}

fn innermost_cell(frames: [Frame]) -> Id? { frames.last_where(frame => frame.cell is not none)?.id }

// Returns what to say, and the name that the user will then know each header by. `after` belongs to
// `page`, while `known` may belong to an earlier one.
internal fn describe_change(
  page: Page,
  tables: Tables,
  known: Surroundings,
  after: [Frame],
  is_quiet: Bool = false,
  retold: Map<Id, Retelling> = Map(),
) -> (List<Phrase>, Map<Id, Text>) {
  proved require tables.fit(page) and are_on(after, page)

  claim headers_among(result.0) == known.changed(page, headers_in_frames(after), is_quiet)
  claim known.learn(result.1, page, headers_in_frames(after), is_quiet)

  before = known.frames
  (first_left, first_entered) = find_parting(before, after)
  var phrases = List<Phrase>()
  for frame in reverse before[first_left..] {
    invariant headers_among(phrases).size == 0

    if frame.role.is_container() { say(edit phrases, :left, "out of {frame.role.spoken}") }
  }

  // If the cursor is still in a table, only the outermost cell that it left can belong to that one.
  left_cell = before[first_left..].first_where(frame => frame.cell is not none)?.cell
  cells_before = cells_among(before)
  ids_before = Set.of(before.map(frame => frame.id))
  var heard = Map<Id, Text>()
  for depth, frame in after {
    invariant headers_among(phrases)
      == known.changed(page, headers_in_frames(after[..depth]), is_quiet)
    invariant known.learn(heard, page, headers_in_frames(after[..depth]), is_quiet)

    is_entered = depth >= first_entered
    var is_due = retold.has(frame.id) or not ids_before.has(frame.id)
    if frame.cell is some(cell) {
      if is_entered { say_coordinates(edit phrases, left_cell, cell) }
      spec outer = headers_in_frames(after[..depth])
      for at, header in cell.headers {
        invariant headers_among(phrases)
          == known.changed(page, outer + cell.headers[..at], is_quiet)
        invariant known.learn(heard, page, outer + cell.headers[..at], is_quiet)

        prove outer + cell.headers[..at + 1] == outer + cell.headers[..at] + [header]
        if heard.has(header.id) { continue }
        known_as = known.heard.get(header.id)
        name = if is_quiet and known_as is some(earlier) {
          earlier
        } else {
          names.name(page, header.place).text
        }

        heard[header.id] = name
        if known_as == name { continue }
        was_just_read = cells_before.has(header.id) and words.are_all_in(name, known.read_in_cell)
        if not was_just_read { say(edit phrases, :header, name) }
      }
    } else if frame.role.is_container()
        and (is_entered or retold.get(frame.id) == :name_and_details) {
      say(edit phrases, :entered, container_text(page, tables, frame))
      is_due = true
    }

    if is_due { phrases.append(speech.describe_details(page, frame.place)) }
  }

  (phrases, heard)
}

fn cells_among(frames: [Frame]) -> Set<Id> {
  claim every id: Id {
    result.has(id) == any frame in frames { frame.id == id and frame.cell is not none }
  }

  var cells = Set<Id>()
  for frame in frames {
    if frame.cell is not none { cells.add(frame.id) }
  }

  cells
}

fn say_coordinates(edit phrases: List<Phrase>, left_cell: CellFrame?, cell: CellFrame) {
  claim headers_among(phrases) == headers_among(old phrases)

  is_new_table = left_cell?.table != cell.table
  if is_new_table or left_cell?.row != cell.row { say(edit phrases, :coordinate, "row {cell.row}") }
  if is_new_table or left_cell?.column != cell.column {
    say(edit phrases, :coordinate, "column {cell.column}")
  }
}

// Returns the depth in each list at which their announced frames first differ. So an update that
// replaces a row or a list item doesn't take the cursor out of what's inside it.
fn find_parting(before: [Frame], after: [Frame]) -> (Size, Size) {
  var was: Size = 0, now: Size = 0
  while was < before.size and now < after.size {
    decreases before.size - was + after.size - now

    if not before[was].is_announced() {
      was += 1
    } else if not after[now].is_announced() {
      now += 1
    } else if before[was].id == after[now].id and before[was].role == after[now].role {
      was += 1
      now += 1
    } else {
      break
    }
  }

  (was, now)
}

fn container_text(page: Page, tables: Tables, frame: Frame) -> Text {
  proved require tables.fit(page) and page.is_reachable(frame.place)
  proved require frame.role == page.elements[frame.place].role

  name = names.given_name(page, frame.place).text
  title: Text = if name.is_empty() { frame.role.spoken } else { "{name} {frame.role.spoken}" }
  match frame.role {
    :list => "{title} with {count_list_items(page, frame.place).with_noun("item", "items")}"
    :table => {
      grid = tables.grid(frame.place)
      rows = grid.rows.with_noun("row", "rows")
      "{title} with {rows} and {grid.columns.with_noun("column", "columns")}"
    }
    else => title
  }
}

// Counts a list's exposed entries, without those of the lists inside it.
fn count_list_items(page: Page, list: Size) -> Int {
  require list < page.elements.size

  var count = 0, at = list + 1
  while at < page.branches[list].end {
    role = page.elements[at].role
    if role is :list_item and not page.branches[at].is_hidden { count += 1 }
    at = if role is :list_item | :list { page.branches[at].end } else { at + 1 }
  }

  count
}
