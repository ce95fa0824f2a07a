// The cursor: where it is, where each command takes it, and what's said on the way.
part moving, editing, updating, promises

import ./announcing { Draft }
import ./element { Element, Id }
import ./grid { Direction }
import ./history { History }
import ./marks { MarkedPage }
import ./names
import ./news { Change, HeldSounds }
import ./page { Page, TreeError, is_within_disabled, is_within_hidden }
import ./passwords
import ./recovery
import ./response { Announcement, Obstacle, Position, Response }
import ./speech { Phrase, headers_among, say }
import ./surroundings { Mention, Surroundings, headers_in_frames, surround }
import ./tables { TableSpot, Tables }
import ./targets { Found, Target, none_starts_in, starts_at }
import ./words

pub type Command =
  | next
  | previous
  | first
  | last
  | next_word
  | previous_word
  | next_of(Target)
  | previous_of(Target)
  | cell(Direction)
  | go_to(Id)   // For a link within the page, or the element under the mouse.
  | repeat      // Describes the current item again.
  | where_am_i  // The same, after all that's around it.
  | activate    // Clicks the item or the link that was just read, or starts to edit a field.
  | focus(Id)   // Reports that the keyboard's focus has moved, as it does for Tab or a click.
  | stop_editing
  | recall(Int)  // Says the nth most recent announcement again. The latest is 1.

data Cursor {
  item: Size,
  word: Size? = none,
  is_editing: Bool = false,  // This is here so that it can't outlast a move.

  // The link of several items that was read as one on the way here. It's what the user means to
  // click, until they hear the item alone.
  link: Size? = none,

  // Where the last move by cell ended. The next one starts from there, and so stays in the same
  // table even if the item is in another that's nested inside it.
  spot: TableSpot? = none,
}

pub type Reader {
  internal readonly page: Page,
  tables: Tables,
  cursor: Cursor? = none,
  around: Surroundings = Surroundings.new(),

  // The user has clicked on this item, and no update has announced a reworded header since. It
  // isn't in the Cursor, as it has to outlast a move to the same item, such as the click's own
  // focus.
  has_clicked: Bool = false,

  held: HeldSounds = Map(),
  history: History = History.new(),
}
  claim @tables.fit(@page) and surroundings.are_on(@around.frames, @page)
  claim if @cursor is some(cursor) {
    can_hold(@page, @tables, cursor) and surround(@around.frames, @page, @tables, cursor.item)
  } else {
    @around.frames.is_empty() and @around.heard.is_empty() and not @has_clicked
  }

// The place of the cursor's item, or -1 while it's ahead of the first.
internal spec fn Reader.item_place(self) -> Int { @cursor?.item else -1 }

// The cursor is always on an item, and only has the keys while that item is editable.
spec fn can_hold(page: Page, tables: Tables, cursor: Cursor) -> Bool {
  page.has_item_at(cursor.item)
    and (not cursor.is_editing or page.is_editable(cursor.item))
    and can_have_word(page, cursor)
    and (if cursor.link is some(link) {
      page.holds(link, cursor.item) and page.elements[link].role is :link and not cursor.is_editing
    })
    and (if cursor.spot is some(spot) {
      tables.can_hold(page, spot) and page.holds(spot.spot.cell.place, cursor.item)
    })
}

spec fn can_have_word(page: Page, cursor: Cursor) -> Bool {
  cursor.item < page.elements.size
    and if cursor.word is some(word) { word < words.of_item(page, cursor.item).size }
}

// Takes the elements in reading order: each one, then all that's inside it, then its next sibling.
// The cursor starts ahead of the first item.
pub fn Reader.new(take elements: List<Element>) -> Reader fails TreeError {
  claim terminates
  claim if succeeds {
    result.page.is_made_from(passwords.erase(old elements)) and result.item_place() == -1
  }

  claim if succeeds { result.page.has_controls_of(passwords.erase(old elements)) }
  claim if succeeds {
    every n: Int { result.history.recall(n) is none }
  }

  page = Page.new(elements)
  tables = Tables.new(page)
  Reader { page, tables }
}

pub fn Reader.position(self) -> Position? {
  // The cursor is never on something hidden, or inside something hidden.
  claim if result is some(position) {
    every at, element in @page.elements {
      if element.id == position.element { not is_within_hidden(@page.elements, at) }
    }
  }

  cursor = try @cursor
  Position { element: @page.elements[cursor.item].id, word: cursor.word }
}

// Returns the control that keys should be sent to, or none if they're for browsing. Just moving
// onto a control doesn't start editing, or it would swallow the key that moves past it.
pub fn Reader.keys_go_to(self) -> Id? {
  // Keys never go anywhere but the cursor's item, or to something that the user can't change.
  claim if result is some(id) {
    @position()?.element == id and every at, element in @page.elements {
      if element.id == id {
        element.role is :text_box | :password_box | :combo_box | :spin_button | :slider
          and not element.is_read_only
          and not is_within_disabled(@page.elements, at)
          and not is_within_hidden(@page.elements, at)
      }
    }
  }

  cursor = try @cursor
  if cursor.is_editing { @page.elements[cursor.item].id } else { none }
}

// Returns the name of any element, even a hidden one, or none if there's no such element.
pub fn Reader.name_of(self, id: Id) -> Text? { names.name(@page, try @page.place_of(id)).text }

pub fn Reader.run(edit self, command: Command) -> Response {
  claim terminates
  claim identical(@page, old @page) and identical(@tables, old @tables)
  claim result.position == @position() and result.keys_go_to == @keys_go_to()

  // A command announces nothing, and makes no difference to what a busy item is compared with.
  claim result.announcements.is_empty() and identical(@held, old @held)

  // Nor does it change what can be recalled. Recalling changes nothing at all, and says just the
  // words that were kept.
  claim identical(@history, old @history)
  claim if command is :recall(n) { identical(self, old self) and @recalled(n, result) }

  // A step passes over no item, and is only refused if there's none in that direction.
  spec start = (old self).item_place()
  claim if command is :next {
    if result.obstacle is none {
      start < @item_place() and @page.has_no_item_in(start + 1, @item_place())
    } else {
      start == @item_place() and @page.has_no_item_in(start + 1, @page.elements.size)
    }
  }

  claim if command is :previous {
    if result.obstacle is none {
      0 <= @item_place() < start and @page.has_no_item_in(@item_place() + 1, start)
    } else {
      start == @item_place() and @page.has_no_item_in(0, start)
    }
  }

  claim if command is :first {
    if result.obstacle is none {
      @item_place() >= 0 and @page.has_no_item_in(0, @item_place())
    } else {
      @page.has_no_item_in(0, @page.elements.size)
    }
  }

  claim if command is :last {
    if result.obstacle is none {
      @item_place() >= 0 and @page.has_no_item_in(@item_place() + 1, @page.elements.size)
    } else {
      @page.has_no_item_in(0, @page.elements.size)
    }
  }

  // A jump passes over no target, and is only refused if there's none in that direction.
  claim if command is :next_of(target) { @jumped_ahead(old self, target, result) }
  claim if command is :previous_of(target) { @jumped_back(old self, target, result) }
  claim if command is :go_to(id) | :focus(id) { @went_to(id, result) }
  claim if command is :cell(direction) { @moved_by_cell(old self, direction, result) }

  // The cursor stays put for a refusal, and for a command that isn't a move.
  claim if result.obstacle is not none or command is :repeat | :where_am_i | :stop_editing {
    @position() == (old self).position()
  }

  // Only a move changes where the next move by cell starts from.
  claim if not (old self).is_move(command, result) { @table_spot() == (old self).table_spot() }

  // The outline is around the cursor, and is never on something hidden.
  claim if result.outline is some(id) { @is_in_exposed(id) } else { @position() is none }

  // Just the headers that changed are announced, unless the user asks for them all, or recalls an
  // announcement that had some.
  claim if @landed(old self, command, result) {
    @announced_headers((old self).around, result, false)
  } else if command is :where_am_i {
    @announced_headers(Surroundings.new(), result, false)
  } else {
    (command is :recall(_) or headers_among(result.phrases).size == 0)
      and @around.frames == (old @around).frames
      and identical(@around.heard, (old @around).heard)
  }

  claim @around.has_only_read((old self).around, result.phrases)

  // Only the user's own choice sends keys to a control, and they can always be taken back.
  claim if @keys_go_to() is not none and command is not :activate | :focus(_) {
    @keys_go_to() == (old self).keys_go_to()
  }

  claim if command is :stop_editing { @keys_go_to() is none }
  claim if command is :focus(id) { @followed_focus(id) }
  claim if command is :activate { @activated(old self, result) }

  // Editing ends with any move that's made, and otherwise carries on.
  claim if command is not :activate | :focus(_) | :stop_editing {
    if command is :repeat | :where_am_i | :recall(_) or result.obstacle is not none {
      @keys_go_to() == (old self).keys_go_to()
    } else {
      @keys_go_to() is none
    }
  }

  // A link that a move reads as one is remembered, until the next move or the item is spoken alone.
  claim if (old self).is_move(command, result) {
    @remembers_outlined_link(result)
  } else {
    @link_heard() == if command is :repeat | :where_am_i { none } else { (old self).link_heard() }
  }

  // A click is remembered for as long as the cursor stays on its item.
  claim @has_clicked
    == (result.action is some(:click(_)) or (old @has_clicked and @item_place() == start))

  // Nothing is clicked or focused unasked, or if it's hidden, disabled or away from the cursor.
  claim if result.action is some(:click(id) | :focus(id)) {
    command is :activate and @may_act_on(id)
  }

  edited = @keys_go_to()
  was_on = @cursor?.item
  answer = @carry_out(command)
  prove if answer.action is not none { @cursor is not none }  // This saves a long search.
  @has_clicked = answer.action is some(:click(_)) or (@has_clicked and @cursor?.item == was_on)

  // Recalled words weren't read where the cursor is, so they mustn't stand in for a header there.
  if command is not :recall(_) { @around.note_as_read(answer.phrases) }
  with_mode_notice(answer, edited)
}

// Tells the user if their keys now go somewhere else.
fn with_mode_notice(take answer: Response, edited_before: Id?) -> Response {
  if answer.keys_go_to != edited_before {
    say(
      edit answer.phrases,
      :notice,
      if answer.keys_go_to is none { "browsing" } else { "editing" },
    )
  }

  answer
}

fn Reader.carry_out(edit self, command: Command) -> Response {
  claim @around.has_only_read(old @around, [])

  match command {
    :next => @move_or_refuse(@page.item_from(@place_after()), :end_of_page)
    :previous => @move_or_refuse(@page.item_before(@place()), :start_of_page)
    :first => @move_or_refuse(@page.item_from(0), :empty_page)
    :last => @move_or_refuse(@page.item_before(@page.elements.size), :empty_page)
    :next_word => @next_word()
    :previous_word => @previous_word()
    :next_of(target) => @jump(targets.first_from(@page, @place_after(), target), :none_ahead)
    :previous_of(target) => @jump(targets.last_before(@page, @place(), target), :none_behind)
    :cell(direction) => @move_by_cell(direction)
    :go_to(id) => @jump(@find(id), :not_exposed)
    :repeat => @repeat([])
    :where_am_i => {
      preface = @around.describe_all(@page, @tables)
      @repeat(preface)
    }
    :activate => @activate()
    :focus(id) => @follow_focus(id)
    :stop_editing => {
      @stop_editing()
      @respond([])
    }
    :recall(n) => @recall(n)
  }
}

// Moves the cursor, and says what's changed around it.
fn Reader.arrive(edit self, cursor: Cursor) -> List<Phrase> {
  proved require can_hold(@page, @tables, cursor)

  claim @cursor == cursor and identical(@page, old @page) and identical(@tables, old @tables)
  claim headers_among(result)
    == (old @around).changed(@page, headers_in_frames(@around.frames), false)
  claim (old @around).learn(@around.heard, @page, headers_in_frames(@around.frames), false)
  claim @around.has_only_read(old @around, [])

  @cursor = cursor
  @around.move_to(@page, @tables, cursor.item)
}

fn Reader.repeat(edit self, take preface: List<Phrase>) -> Response {
  cursor = @cursor else return @refuse(:start_of_page)
  @cursor = Cursor { ..cursor, link: none }
  @respond(preface + speech.describe_item(@page, cursor.item).phrases)
}

fn Reader.recall(self, n: Int) -> Response {
  @respond(@history.recall(n) else return @refuse(:no_announcement))
}

fn Reader.respond(self, take phrases: List<Phrase>) -> Response {
  position = @position()
  Response { phrases, outline: position?.element, position, keys_go_to: @keys_go_to() }
}

fn Reader.refuse(self, obstacle: Obstacle) -> Response {
  Response { ..@respond([Phrase { kind: :notice, text: obstacle.spoken }]), obstacle }
}
