// The cursor: where it is, where each command takes it, and what's said on the way.
import ./element { Element, Id }
import ./grid { Direction, Spot }
import ./names
import ./page { Page, TreeError }
import ./recovery
import ./speech { Phrase, say }
import ./surroundings { Frame }
import ./tables { TableSpot, Tables }
import ./targets { Found, Target }
import ./words

pub type Command =
  | next
  | previous
  | first
  | last
  | next_word
  | previous_word
  | next_of(Target)
  | previous_of(Target)
  | cell(Direction)
  | go_to(Id)   // For a link within the page, or the element under the mouse.
  | repeat      // Describes the current item again.
  | where_am_i  // The same, after all that's around it.
  | activate    // Clicks the current item, or starts to edit it.
  | focus(Id)   // Reports that the keyboard's focus has moved, as it does for Tab or a click.
  | stop_editing

// Why a command couldn't be carried out.
pub table Obstacle    | spoken: Str {
  start_of_page       | "start of page"
  end_of_page         | "end of page"
  none_ahead          | "no more below"
  none_behind         | "no more above"
  not_exposed         | "nothing to read"
  not_in_cell         | "not in a table cell"
  edge_of_table       | "edge of table"
  nothing_to_activate | "nothing to activate"
  unavailable         | "unavailable"
  read_only           | "read only"
  empty_page          | "empty page"
}

// `word` counts the item's words from 0, and is none while the cursor is on all of the item.
pub data Position { element: Id, word: Size? = none }

// What the toolkit should do to an element.
pub type Action = click(Id) | focus(Id)

pub data Response {
  phrases: List<Phrase>,
  outline: Id?,         // The element to draw a box around.
  position: Position?,  // This is none before the first move, and on a page with no items.
  keys_go_to: Id?,      // The control that's being edited. If it's none, keys are for browsing.
  action: Action? = none,
  obstacle: Obstacle? = none,
}

// Joins the phrases, for a synthesizer that takes one string.
pub fn Response.speech(self) -> Text { @phrases.map(phrase => phrase.text).join(", ") }

data Cursor {
  item: Size,
  word: Size? = none,
  is_editing: Bool = false,  // This is here so that it can't outlast a move.

  // Where the last move by cell ended. The next one starts from there, and so stays in the same
  // table even if the item is in another that's nested inside it.
  spot: TableSpot? = none,
}

pub type Reader {
  page: Page,
  tables: Tables,
  cursor: Cursor? = none,
  frames: List<Frame> = [],  // What the user was last told is around the cursor.
}

// Takes the elements in reading order: each one, then all that's inside it, then its next sibling.
// The cursor starts ahead of the first item.
pub fn Reader.new(take elements: List<Element>) -> Reader fails TreeError {
  page = Page.new(elements)
  tables = Tables.new(page)
  Reader { page, tables }
}

pub fn Reader.position(self) -> Position? {
  cursor = try @cursor
  Position { element: @page.elements[cursor.item].id, word: cursor.word }
}

// Returns the control that keys should be sent to, or none if they're for browsing. Just moving
// onto a control doesn't start editing, or it would swallow the key that moves past it.
pub fn Reader.keys_go_to(self) -> Id? {
  cursor = try @cursor
  if cursor.is_editing { @page.elements[cursor.item].id } else { none }
}

// Returns the name of any element, even a hidden one, or none if there's no such element.
pub fn Reader.name_of(self, id: Id) -> Text? { names.name(@page, try @page.place_of(id)) }

pub fn Reader.run(edit self, command: Command) -> Response {
  edited = @keys_go_to()
  with_mode_notice(@carry_out(command), edited)
}

// Replaces the page, and says what the user needs to know: where the cursor is now if its item has
// gone, or else how that item has changed. If it fails, the reader keeps the page that it had.
pub fn Reader.update(edit self, take elements: List<Element>) -> Response fails TreeError {
  before = replace(edit self, Reader.new(elements))
  with_mode_notice(@take_over(before), before.keys_go_to())
}

fn Reader.take_over(edit self, before: Reader) -> Response {
  cursor = before.cursor else return @respond([])
  @frames = before.frames
  item = recovery.relocate(before.page, cursor.item, @page) else {
    var phrases = surroundings.describe_change(@page, @tables, replace(edit @frames, []), [])
    say(edit phrases, :notice, Obstacle.empty_page.spoken)
    return @respond(phrases)
  }

  if @page.elements[item].id != before.page.elements[cursor.item].id { return @move_to(item) }

  is_editing = cursor.is_editing and @page.is_editable(item)
  word = kept_word(before.page, cursor, @page, item)
  changes = @arrive(Cursor { item, word, is_editing, spot: @kept_spot(before.page, cursor, item) })

  // While the user types, the field changes with every key, and repeating it would drown them out.
  description = speech.describe_item(@page, item)
  is_quiet = is_editing or description == speech.describe_item(before.page, cursor.item)
  @respond(if is_quiet { changes } else { changes + description })
}

// The cursor stays on its word if the text is the same up to there.
fn kept_word(before: Page, cursor: Cursor, after: Page, item: Size) -> Size? {
  word = try cursor.word
  read_so_far = words.of_item(before, cursor.item).first_items(word + 1)
  if words.of_item(after, item).first_items(word + 1) == read_so_far { word } else { none }
}

// The cursor keeps its slot if its cell is still around it, and still covers that slot.
fn Reader.kept_spot(self, before: Page, cursor: Cursor, item: Size) -> TableSpot? {
  was = (try cursor.spot).spot
  place = try recovery.surviving(before, was.cell.place, @page)
  if not place <= item < @page.branches[place].end { return none }
  now = try @tables.spot_of(place)
  cell = now.spot.cell
  is_covered = cell.top <= was.row < cell.bottom and cell.left <= was.column < cell.right
  if is_covered { TableSpot { ..now, spot: Spot { ..was, cell } } } else { now }
}

// Tells the user if their keys now go somewhere else.
fn with_mode_notice(take response: Response, edited_before: Id?) -> Response {
  if response.keys_go_to != edited_before {
    say(
      edit response.phrases,
      :notice,
      if response.keys_go_to is none { "browsing" } else { "editing" },
    )
  }

  response
}

fn Reader.carry_out(edit self, command: Command) -> Response {
  match command {
    :next => @move_or_refuse(@page.item_from(@place_after()), :end_of_page)
    :previous => @move_or_refuse(@page.item_before(@place()), :start_of_page)
    :first => @move_or_refuse(@page.item_from(0), :empty_page)
    :last => @move_or_refuse(@page.item_before(@page.elements.size), :empty_page)
    :next_word => @next_word()
    :previous_word => @previous_word()
    :next_of(target) => @jump(targets.first_from(@page, @place_after(), target), :none_ahead)
    :previous_of(target) => @jump(targets.last_before(@page, @place(), target), :none_behind)
    :cell(direction) => @move_by_cell(direction)
    :go_to(id) => @jump(@find(id), :not_exposed)
    :repeat => @repeat([])
    :where_am_i => @repeat(surroundings.describe_change(@page, @tables, [], @frames))
    :activate => @activate()
    :focus(id) => @follow_focus(id)
    :stop_editing => {
      @stop_editing()
      @respond([])
    }
  }
}

// What's behind the cursor is before this place.
fn Reader.place(self) -> Size { @cursor?.item else 0 }

// What's ahead of the cursor is at or after this place.
fn Reader.place_after(self) -> Size {
  if @cursor is some(cursor) { cursor.item + 1 } else { 0 }
}

fn Reader.move_or_refuse(edit self, found: Size?, otherwise: Obstacle) -> Response {
  if found is some(item) { @move_to(item) } else { @refuse(otherwise) }
}

fn Reader.move_to(edit self, item: Size) -> Response {
  changes = @arrive(Cursor { item })
  @respond(changes + speech.describe_item(@page, item))
}

fn Reader.next_word(edit self) -> Response {
  if @cursor is some(cursor) {
    word = if cursor.word is some(current) { current + 1 } else { 0 }
    if words.of_item(@page, cursor.item).get(word) is some(text) {
      return @move_in_item(word, text)
    }
  }

  item = @page.item_from(@place_after()) else return @refuse(:end_of_page)
  @enter_by_word(item, words.of_item(@page, item), 0)
}

fn Reader.previous_word(edit self) -> Response {
  if @cursor is some(cursor) and cursor.word is some(current) and current > 0 {
    return @move_in_item(current - 1, words.of_item(@page, cursor.item)[current - 1])
  }

  item = @page.item_before(@place()) else return @refuse(:start_of_page)
  texts = words.of_item(@page, item)
  @enter_by_word(item, texts, texts.size - 1)
}

fn Reader.move_in_item(edit self, word: Size, text: Str) -> Response {
  if edit @cursor is some(cursor) { cursor = Cursor { ..cursor, word, is_editing: false } }
  @respond([Phrase { kind: :word, text }])
}

// An item that has no words, such as a button without a name, is still a stop.
fn Reader.enter_by_word(edit self, item: Size, texts: [Text], word: Int) -> Response {
  if texts.is_empty() { return @move_to(item) }
  var phrases = @arrive(Cursor { item, word })
  say(edit phrases, :word, texts[word])
  @respond(phrases + speech.describe_role(@page, item))
}

fn Reader.find(self, id: Id) -> Found? {
  element = try @page.place_of(id)
  Found { element, item: try @page.item_for(element) }
}

fn Reader.jump(edit self, destination: Found?, otherwise: Obstacle) -> Response {
  found = destination else return @refuse(otherwise)
  element = @page.elements[found.element]
  if element.role.kind is not :span or @page.items_in(found.element).size <= 1 {
    return @move_to(found.item)
  }

  // Someone who skims by headings or links wants all of each, and not just its first item.
  changes = @arrive(Cursor { item: found.item })
  response = @respond(changes + speech.describe_element(@page, found.element))
  Response { ..response, outline: element.id }
}

fn Reader.move_by_cell(edit self, direction: Direction) -> Response {
  start = @table_spot() else return @refuse(:not_in_cell)
  spot = @tables.grid(start.table).step(start.spot, direction) else return @refuse(:edge_of_table)
  items = @page.items_in(spot.cell.place)
  first = items.first() else panic("an exposed cell is an item or holds one")
  var phrases = @arrive(Cursor { item: first, spot: TableSpot { table: start.table, spot } })
  for item in items { phrases.append(speech.describe_item(@page, item)) }
  Response { ..@respond(phrases), outline: @page.elements[spot.cell.place].id }
}

fn Reader.table_spot(self) -> TableSpot? {
  cursor = try @cursor
  cursor.spot else @tables.spot_around(@page, cursor.item)
}

fn Reader.activate(edit self) -> Response {
  item = @cursor?.item else return @refuse(:nothing_to_activate)
  if @page.is_editable(item) {
    @cursor = Cursor { item, is_editing: true }
    return Response { ..@respond([]), action: :focus(@page.elements[item].id) }
  }

  is_control = @page.elements[item].role.is_control()
  target = if is_control {
    item
  } else {
    @page.branches[item].link else return @refuse(:nothing_to_activate)
  }

  if @page.branches[target].is_disabled { return @refuse(:unavailable) }
  if @page.elements[target].role.kind is :field { return @refuse(:read_only) }
  Response { ..@respond([]), action: :click(@page.elements[target].id) }
}

fn Reader.follow_focus(edit self, id: Id) -> Response {
  // The toolkit is only confirming the focus that `activate` asked for.
  if @keys_go_to() == id { return @respond([]) }

  @stop_editing()
  found = @find(id) else return @refuse(:not_exposed)

  // If the focus is on a dialog that starts with a field, the field doesn't have it.
  is_on_item = found.item <= found.element
  if not is_on_item or not @page.is_editable(found.item) { return @jump(found, :not_exposed) }

  changes = @arrive(Cursor { item: found.item, is_editing: true })
  @respond(changes + speech.describe_item(@page, found.item))
}

fn Reader.stop_editing(edit self) {
  if edit @cursor is some(cursor) { cursor.is_editing = false }
}

// Moves the cursor, and says what's changed around it.
fn Reader.arrive(edit self, cursor: Cursor) -> List<Phrase> {
  @cursor = cursor
  before = replace(edit @frames, surroundings.frames_around(@page, @tables, cursor.item))
  surroundings.describe_change(@page, @tables, before, @frames)
}

fn Reader.repeat(self, take preface: List<Phrase>) -> Response {
  cursor = @cursor else return @refuse(:start_of_page)
  @respond(preface + speech.describe_item(@page, cursor.item))
}

fn Reader.respond(self, take phrases: List<Phrase>) -> Response {
  position = @position()
  Response { phrases, outline: position?.element, position, keys_go_to: @keys_go_to() }
}

fn Reader.refuse(self, obstacle: Obstacle) -> Response {
  Response { ..@respond([Phrase { kind: :notice, text: obstacle.spoken }]), obstacle }
}
