// Says what's changed around the cursor, by comparing where it was with where it is.
part header_promises

import ./element { Id, Role }
import ./names
import ./page { Page }
import ./speech { Phrase, headers_among, say }
import ./tables { Tables }
import ./words

// A container, a row, a list item or a cell that the cursor is inside. It's compared by id, so that
// it can be compared with one from before an update.
internal data Frame { place: Size, id: Id, role: Role, cell: CellFrame? }

// Returns false for one that only gives its states and description.
fn Frame.is_announced(self) -> Bool { @role.is_container() or @cell is not none }

// The row and the column count from 1.
internal data CellFrame { table: Id, row: Int, column: Int, headers: List<Header> }
internal data Header { place: Size, id: Id }

// How much is said of an element that's around the cursor. Only a container gives its name.
internal type Mention = details | name_and_details

// What the user has been told about where they are.
internal type Surroundings {
  internal readonly frames: List<Frame> = [],

  // The headers of those frames, each with the name that the user knows it by. An update may have
  // reworded it since.
  internal readonly heard: Map<Id, Text> = Map(),

  // What has been read since the cursor came into its cell. If that's a header, this decides
  // whether it still has to be announced.
  internal readonly read_in_cell: Set<Text> = Set(),
}

internal fn Surroundings.new() -> Surroundings { Surroundings {} }

// Says what changes on the way to an item. The surroundings may be those of an earlier page. If
// it's quiet, a header that has only been reworded is left for a later move. The elements in
// `retold` are spoken even if the cursor was already inside them.
internal fn Surroundings.move_to(
  edit self,
  page: Page,
  tables: Tables,
  item: Size,
  is_quiet: Bool = false,
  retold: Map<Id, Mention> = Map(),
) -> List<Phrase> {
  proved require tables.fit(page) and page.has_item_at(item)

  claim are_on(@frames, page) and surround(@frames, page, tables, item)
  claim headers_among(result) == (old self).changed(page, headers_in_frames(@frames), is_quiet)
  claim (old self).learn(@heard, page, headers_in_frames(@frames), is_quiet)
  claim @has_only_read(old self, [])

  frames = frames_around(page, tables, item)
  (changes, heard) = describe_change(page, tables, self, frames, is_quiet, retold)
  if innermost_cell(frames) != innermost_cell(@frames) { @read_in_cell.clear() }
  @frames = frames
  @heard = heard
  changes
}

// Says all that's around the cursor, whatever the user has been told.
internal fn Surroundings.describe_all(edit self, page: Page, tables: Tables) -> List<Phrase> {
  proved require tables.fit(page) and are_on(@frames, page)

  claim @frames == old @frames and identical(@read_in_cell, old @read_in_cell)
  claim headers_among(result) == Surroundings.new().changed(page, headers_in_frames(@frames), false)
  claim Surroundings.new().learn(@heard, page, headers_in_frames(@frames), false)

  (phrases, heard) = describe_change(page, tables, Surroundings.new(), @frames)
  @heard = heard
  phrases
}

// Says that the cursor has left every container, as it does when the page is emptied.
internal fn Surroundings.describe_leaving_all(self) -> List<Phrase> { describe_leaving(@frames) }

// Returns true if some phrases announce a header that the user used to know by other words.
internal fn Surroundings.was_told_of_rewording(self, before: Surroundings, said: [Phrase]) -> Bool {
  @heard.any((id, name) => {
    before.heard.get(id) is some(known)
      and known != name
      and said.any(phrase => phrase.kind is :header and phrase.text == name)
  })
}

internal fn Surroundings.note_as_read(edit self, phrases: [Phrase]) {
  claim @frames == old @frames and identical(@heard, old @heard)
  claim every text in @read_in_cell { (old @read_in_cell).has(text) or are_content(phrases, text) }

  if innermost_cell(@frames) is none { return }
  for phrase in phrases {
    if phrase.is_content() { @read_in_cell.add(phrase.text) }
  }
}

internal fn Surroundings.forget_what_was_read(edit self) { @read_in_cell.clear() }

internal spec fn are_on(frames: [Frame], page: Page) -> Bool {
  every frame in frames {
    page.is_reachable(frame.place)
      and frame.role == page.elements[frame.place].role
      and if frame.cell is some(cell) { are_headers_on(cell.headers, page) }
  }
}

spec fn are_headers_on(headers: [Header], page: Page) -> Bool {
  every header in headers {
    header.place < page.elements.size and header.id == page.elements[header.place].id
  }
}

// Returns the frames around an item, outermost first.
fn frames_around(page: Page, tables: Tables, item: Size) -> List<Frame> {
  proved require tables.fit(page) and page.has_item_at(item)

  claim are_on(result, page) and surround(result, page, tables, item)

  var frames = List<Frame>(), next: Size? = item
  while next is some(place) {
    decreases (next else -1) + 1
    invariant are_on(frames, page) and if next is some(outer) { page.holds(outer, item) }
    invariant every frame in frames {
      page.holds(frame.place, item) and frame.is_true_to(page, tables)
    }

    invariant every passed in ((next else -1) + 1)..page.elements.size {
      if page.holds(passed, item) and tables.spot_of(passed) is not none {
        any frame in frames { frame.place == passed }
      }
    }

    element = page.elements[place]
    cell = cell_frame(page, tables, place)
    if element.role.frames_items() {
      frames.push(Frame { place, id: element.id, role: element.role, cell })
    }

    next = page.branches[place].parent
  }

  frames.reverse()
  frames
}

fn cell_frame(page: Page, tables: Tables, place: Size) -> CellFrame? {
  proved require tables.fit(page)

  claim if result is some(cell) { are_headers_on(cell.headers, page) }

  found = try tables.spot_of(place)
  table = page.elements[found.table].id
  headers = tables.headers_of(page, found).map(at => Header { place: at, id: page.elements[at].id })
  CellFrame { table, row: found.spot.row + 1, column: found.spot.column + 1, headers }
}

fn innermost_cell(frames: [Frame]) -> Id? { frames.last_where(frame => frame.cell is not none)?.id }

// Returns what to say, and the name that the user will then know each header by. `after` belongs to
// `page`, while `known` may belong to an earlier one.
fn describe_change(
  page: Page,
  tables: Tables,
  known: Surroundings,
  after: [Frame],
  is_quiet: Bool = false,
  retold: Map<Id, Mention> = Map(),
) -> (List<Phrase>, Map<Id, Text>) {
  proved require tables.fit(page) and are_on(after, page)

  claim headers_among(result.0) == known.changed(page, headers_in_frames(after), is_quiet)
  claim known.learn(result.1, page, headers_in_frames(after), is_quiet)

  before = known.frames
  (first_left, first_entered) = find_parting(before, after)
  var phrases = describe_leaving(before[first_left..])

  // If the cursor is still in a table, only the outermost cell that it left can belong to that one.
  left_cell = before[first_left..].first_where(frame => frame.cell is not none)?.cell
  ids_before = Set.of(before.map(frame => frame.id))
  var tracker = HeaderTracker { known, cells_before: cells_among(before), is_quiet }
  for depth, frame in after {
    invariant tracker.settled == headers_in_frames(after[..depth]) and tracker.tracks(phrases, page)

    is_entered = depth >= first_entered
    if frame.cell is some(cell) {
      if is_entered { say_coordinates(edit phrases, left_cell, cell) }
      tracker.say_changed(edit phrases, page, cell.headers)
    }

    is_new = not ids_before.has(frame.id)
    mention = frame.mention(is_entered, is_new, retold) else continue
    if mention is :name_and_details {
      say(edit phrases, :entered, container_text(page, tables, frame))
    }

    phrases.append(speech.describe_details(page, frame.place))
  }

  (phrases, tracker.heard)
}

// Names the containers among some frames, innermost first.
fn describe_leaving(frames: [Frame]) -> List<Phrase> {
  claim headers_among(result).size == 0

  var phrases = List<Phrase>()
  for frame in reverse frames {
    if frame.role.is_container() { say(edit phrases, :left, "out of {frame.role.spoken}") }
  }

  phrases
}

// Returns none if there's nothing to say of the frame. It's entered if it's past the point where
// the old frames and the new ones part, and new if the cursor wasn't in it before.
fn Frame.mention(self, is_entered: Bool, is_new: Bool, retold: Map<Id, Mention>) -> Mention? {
  if is_entered and @role.is_container() { return :name_and_details }
  if retold.get(@id) is some(mention) { return mention }
  if is_new { :details } else { none }
}

// Works out, a cell at a time, which headers the user has to hear, and what they'll then know.
type HeaderTracker {
  known: read Surroundings,
  cells_before: Set<Id>,
  is_quiet: Bool,
  heard: Map<Id, Text> = Map(),
  settled: ProofOnly<List<Header>> = proof_only([]),
}

fn HeaderTracker.say_changed(edit self, edit phrases: List<Phrase>, page: Page, headers: [Header]) {
  proved require are_headers_on(headers, page) and @tracks(phrases, page)

  claim @settled == old @settled + headers and @tracks(phrases, page)

  for at, header in headers {
    invariant @settled == old @settled + headers[..at] and @tracks(phrases, page)

    @settled = proof_only(@settled + [header])
    if @heard.has(header.id) { continue }
    known_as = @known.heard.get(header.id)
    name = if @is_quiet and known_as is some(earlier) {
      earlier
    } else {
      names.name(page, header.place).text
    }

    @heard[header.id] = name
    if known_as == name { continue }
    was_just_read = @cells_before.has(header.id) and words.are_all_in(name, @known.read_in_cell)
    if not was_just_read { say(edit phrases, :header, name) }
  }
}

fn cells_among(frames: [Frame]) -> Set<Id> {
  claim are_cells_among(result, frames)

  var cells = Set<Id>()
  for frame in frames {
    if frame.cell is not none { cells.add(frame.id) }
  }

  cells
}

fn say_coordinates(edit phrases: List<Phrase>, left_cell: CellFrame?, cell: CellFrame) {
  claim headers_among(phrases) == headers_among(old phrases)

  is_new_table = left_cell?.table != cell.table
  if is_new_table or left_cell?.row != cell.row { say(edit phrases, :coordinate, "row {cell.row}") }
  if is_new_table or left_cell?.column != cell.column {
    say(edit phrases, :coordinate, "column {cell.column}")
  }
}

// Returns the depth in each list at which their announced frames first differ. So an update that
// replaces a row or a list item doesn't take the cursor out of what's inside it.
fn find_parting(before: [Frame], after: [Frame]) -> (Size, Size) {
  var was: Size = 0, now: Size = 0
  while was < before.size and now < after.size {
    decreases before.size - was + after.size - now

    if not before[was].is_announced() {
      was += 1
    } else if not after[now].is_announced() {
      now += 1
    } else if before[was].id == after[now].id and before[was].role == after[now].role {
      was += 1
      now += 1
    } else {
      break
    }
  }

  (was, now)
}

fn container_text(page: Page, tables: Tables, frame: Frame) -> Text {
  proved require tables.fit(page) and page.is_reachable(frame.place)
  proved require frame.role == page.elements[frame.place].role

  name = names.given_name(page, frame.place).text
  title: Text = if name.is_empty() { frame.role.spoken } else { "{name} {frame.role.spoken}" }
  match frame.role {
    :list => "{title} with {count_list_items(page, frame.place).with_noun("item", "items")}"
    :table => {
      grid = tables.grid(frame.place)
      rows = grid.rows.with_noun("row", "rows")
      "{title} with {rows} and {grid.columns.with_noun("column", "columns")}"
    }
    else => title
  }
}

// Counts a list's exposed entries, without those of the lists inside it.
fn count_list_items(page: Page, list: Size) -> Int {
  require list < page.elements.size

  var count = 0, at = list + 1
  while at < page.branches[list].end {
    role = page.elements[at].role
    if role is :list_item and not page.branches[at].is_hidden { count += 1 }
    at = if role is :list_item | :list { page.branches[at].end } else { at + 1 }
  }

  count
}
