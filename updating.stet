// Carries the cursor over to a changed page, and announces that page's news.
part of reader

// Replaces the page, and says what the user needs to know: where the cursor is now if its item has
// gone, or else how that item or what's around it has changed. It also announces what's new in the
// page's live regions. If it fails, the reader keeps the page that it had.
pub fn Reader.update(edit self, take elements: List<Element>) -> Response fails TreeError {
  claim terminates
  claim if fails {
    identical(self, old self)
  } else {
    @page.is_made_from(passwords.erase(old elements))
      and @page.has_controls_of(passwords.erase(old elements))
  }

  claim if succeeds {
    result.position == @position() and result.keys_go_to == @keys_go_to()
  }

  // A cursor that was on the page is only lost if there's nothing left to read.
  claim if succeeds and (old self).position() is not none and @position() is none {
    every at in 0..@page.elements.size { not @page.is_item(at) }
  }

  // It doesn't leave an element that's still an item.
  claim if succeeds and (old self).position() is some(was) {
    every at, element in @page.elements {
      if element.id == was.element and @page.is_item(at) { @position()?.element == was.element }
    }
  }

  // Otherwise it goes to the one item that stands for its own. If it had none, it stays off the
  // page.
  claim if succeeds and @position() is not none {
    (old self).position() is not none
      and recovery.stands_for((old self).page, (old self).item_place(), @page, @item_place())
  }

  // It keeps its row and column, even if the table has changed around them.
  claim if succeeds { @keeps_slot(old self, @item_place(), @cursor?.spot) }

  // Just the headers that changed are announced, as they are on a move. But one that has only
  // been reworded, such as a counter, waits for the next move if the item isn't spoken, unless the
  // user has just clicked.
  claim if succeeds {
    @announced_headers(
      (old self).around,
      result,
      @is_quiet_after(old self) and not (old self).has_clicked,
    )
  }

  claim if succeeds { @around.has_only_read((old self).around, result.phrases) }

  // It only forgets a link that was read as one if it speaks the item, so the next click is no
  // surprise.
  claim if succeeds and @cursor is some(cursor) {
    if @is_quiet_after(old self) {
      @link_heard() == @still_in_link(old self)
        and (@link_heard() is none) == ((old self).link_heard() is none)
    } else {
      @link_heard() is none and every phrase in speech.describe_item(@page, cursor.item).phrases {
        result.phrases.has(phrase)
      }
    }
  }

  // It only forgets a click if it moves the cursor or announces a header.
  claim if succeeds {
    if old @has_clicked and @position()?.element == (old self).position()?.element {
      @has_clicked or headers_among(result.phrases).size > 0
    } else {
      not @has_clicked
    }
  }

  // An update never redirects what the user is typing.
  claim if @keys_go_to() is not none { @keys_go_to() == (old self).keys_go_to() }
  claim if succeeds {
    result.action is none and result.outline == @position()?.element
  }

  // Nor does it interrupt that, while the field is still editable.
  claim if (old self).keys_go_to() is some(id) and @page.place_of(id) is some(at) {
    if @page.is_editable(at) { @keys_go_to() == id }
  }

  // All its news is announced or counted, and a busy item's is kept for later. Its announcements
  // can be recalled, but for a field's words, and nothing else is added to what could be before.
  claim if succeeds {
    @announced(old self, result.announcements)
      and (old self).change_to(@page, @cursor?.item).leaves_held(@held)
  }

  // One that changes nothing announces nothing.
  claim if succeeds and identical(@page, old @page) { result.announcements.is_empty() }

  before = replace(edit self, Reader.new(elements))
  answer = @take_over(before)
  prove @around.has_only_read(before.around, [])  // Without this, the proof takes a long search.

  // Text that's spoken again replaces the old, which would otherwise pile up under a ticking clock.
  if answer.phrases.any(phrase => phrase.is_content()) { @around.forget_what_was_read() }
  @around.note_as_read(answer.phrases)
  drafts = @announce(before)
  @history = before.history
  @history.add(drafts)
  announcements = announcing.finish(drafts)
  Response { ..with_mode_notice(answer, before.keys_go_to()), announcements }
}

fn Reader.announce(edit self, before: Reader) -> List<Draft> {
  // Announcing changes nothing about the cursor, or what it has been told.
  claim identical(self, Reader { ..old self, held: @held })
  claim announcing.tell_all(result, before.change_to(@page, @cursor?.item))
  claim before.change_to(@page, @cursor?.item).leaves_held(@held)
  claim if identical(@page, before.page) { result.is_empty() }

  // Most pages have no marks, and shouldn't pay for them.
  if @page.elements.all(element => element.live is none and not element.is_busy) { return [] }

  change = before.change_to(@page, @cursor?.item)
  @held = change.sounds_to_hold()
  announcing.announce(change, @tables)
}

fn Reader.change_to(self, page: Page, cursor: Size?) -> Change {
  Change { before: MarkedPage.new(@page), held: @held, after: MarkedPage.new(page), cursor }
}

// Gives a newly loaded reader the cursor of an earlier one.
fn Reader.take_over(edit self, before: Reader) -> Response {
  was = before.cursor else return @respond([])
  item = recovery.relocate(before.page, was.item, @page) else {
    var phrases = before.around.describe_leaving_all()
    say(edit phrases, :notice, Obstacle.empty_page.spoken)
    return @respond(phrases)
  }

  kept = @kept_cursor(before, was, item)
  retelling = @retelling(before, was, kept)
  has_clicked = before.has_clicked and before.is_on(@page.elements[item].id)
  @around = before.around
  phrases = match take retelling {
    some(told) => {
      @cursor = Cursor { ..kept, link: none }
      @around.move_to(@page, @tables, item, retold: told.around) + told.item
    }
    none => {
      @cursor = kept

      // A click may have made the row another's, which the user has to hear before they click
      // again.
      @around.move_to(@page, @tables, item, is_quiet: not has_clicked)
    }
  }

  @has_clicked = has_clicked and not @around.was_told_of_rewording(before.around, phrases)
  @respond(phrases)
}

fn Reader.is_on(self, id: Id) -> Bool { @position()?.element == id }

// Returns a cursor on the item, with all that still holds of the earlier one.
fn Reader.kept_cursor(self, before: Reader, was: Cursor, item: Size) -> Cursor {
  proved require before.cursor == was and @page.has_item_at(item)

  var kept = Cursor {
    item,
    link: kept_link(before.page, was, @page, item),
    spot: @kept_spot(before, item),
  }

  if before.is_on(@page.elements[item].id) {
    kept.word = kept_word(before.page, was, @page, item)
    kept.is_editing = was.is_editing and @page.is_editable(item)
  }

  kept
}

// What an update says again: the elements around the cursor that have changed, and then its item.
data Retelling { around: Map<Id, Mention>, item: List<Phrase> }

// Returns none if the update shouldn't speak the cursor's item.
fn Reader.retelling(self, before: Reader, was: Cursor, now: Cursor) -> Retelling? {
  proved require before.cursor == was and @page.has_item_at(now.item)

  // While the user types, the field changes with every key, and repeating it would drown them out.
  if now.is_editing { return none }

  around = changed_around(before, @page, now.item)
  item = speech.describe_item(@page, now.item).phrases

  // If a link that was read as one has gone, the user has to hear what they'd now be clicking.
  is_unchanged = before.is_on(@page.elements[now.item].id)
    and around.is_empty()
    and item == speech.describe_item(before.page, was.item).phrases
    and (was.link is none or now.link is not none)
  if is_unchanged { none } else { Retelling { around, item } }
}

// Returns the elements that are still around the cursor, and whose name or details have changed.
fn changed_around(before: Reader, after: Page, item: Size) -> Map<Id, Mention> {
  claim result.is_empty() == every frame in before.around.frames {
    not sounds_different(before.page, frame.place, after, item)
  }

  var changed = Map<Id, Mention>()
  for frame in before.around.frames {
    place = recovery.surviving(before.page, frame.place, after) else continue
    if not place <= item < after.branches[place].end { continue }
    is_renamed = frame.role.is_container()
      and after.elements[place].role.is_container()
      and names.given_name(after, place).text != names.given_name(before.page, frame.place).text
    if is_renamed {
      changed[frame.id] = :name_and_details
    } else if speech.describe_details(after, place)
        != speech.describe_details(before.page, frame.place) {
      changed[frame.id] = :details
    }
  }

  changed
}

// The cursor stays on its word if the text is the same up to there.
fn kept_word(before: Page, cursor: Cursor, after: Page, item: Size) -> Size? {
  proved require can_have_word(before, cursor) and item < after.elements.size

  claim if result is some(word) { word < words.of_item(after, item).size }

  word = try cursor.word
  read_so_far = words.of_item(before, cursor.item).first_items(word + 1)
  if words.of_item(after, item).first_items(word + 1) == read_so_far { word } else { none }
}

// Returns the new place of a link that was read as one, if it's still a link around the cursor.
fn kept_link(before: Page, cursor: Cursor, after: Page, item: Size) -> Size? {
  proved require if cursor.link is some(link) { link < before.elements.size }

  link = try recovery.surviving(before, try cursor.link, after)
  is_kept = after.elements[link].role is :link and link <= item < after.branches[link].end
  if is_kept { link } else { none }
}

// The cursor keeps its slot if its cell is still around it.
fn Reader.kept_spot(self, before: Reader, item: Size) -> TableSpot? {
  claim if result is some(spot) {
    @tables.can_hold(@page, spot) and @page.holds(spot.spot.cell.place, item)
  }

  claim @keeps_slot(before, item, result)

  was = (try before.cursor?.spot).spot
  place = try recovery.surviving(before.page, was.cell.place, @page)
  if not place <= item < @page.branches[place].end { return none }
  now = try @tables.spot_of(place)
  TableSpot { ..now, spot: was.carried_to(now.spot.cell) }
}
