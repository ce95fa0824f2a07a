// What commands and updates promise, in the terms that their claims use.
part of reader

// A command isn't a move if it's refused, or only confirms the focus of the field being edited.
spec fn Reader.is_move(self, command: Command, answer: Response) -> Bool {
  answer.obstacle is none and match command {
    :repeat | :where_am_i | :activate | :stop_editing | :recall(_) => false
    :focus(id) => @keys_go_to() != id
    else => true
  }
}

// Each of these compares a reader with what it was before a command.
spec fn Reader.jumped_ahead(self, before: Reader, target: Target, answer: Response) -> Bool {
  start = before.item_place() + 1
  if answer.obstacle is not none {
    return none_starts_in(@page, target, start, @page.elements.size)
  }

  start <= @item_place()
    and starts_at(@page, target, @item_place())
    and none_starts_in(@page, target, start, @item_place())
}

spec fn Reader.jumped_back(self, before: Reader, target: Target, answer: Response) -> Bool {
  end = before.item_place()
  if answer.obstacle is not none { return none_starts_in(@page, target, 0, end) }
  @item_place() < end
    and starts_at(@page, target, @item_place())
    and none_starts_in(@page, target, @item_place() + 1, end)
}

spec fn Reader.went_to(self, id: Id, answer: Response) -> Bool {
  at = @page.place_of(id) else return answer.obstacle is not none
  if answer.obstacle is none { return @page.is_read_by(at, @item_place()) }
  every item in 0..@page.elements.size { not @page.is_read_by(at, item) }
}

// The keys go to the field that the focus is on or in, if it's editable, and otherwise nowhere.
spec fn Reader.followed_focus(self, id: Id) -> Bool {
  at = @page.place_of(id) else return @keys_go_to() is none
  every field, element in @page.elements {
    (@keys_go_to() == element.id) == (@page.is_editable(field) and @page.is_part_of(at, field))
  }
}

// The place of the link that the user has heard read as one, if that still counts.
spec fn Reader.link_heard(self) -> Size? { @cursor?.link }

// A move outlines what it reads. That's only more than the cursor's item if it's read as one.
spec fn Reader.remembers_outlined_link(self, answer: Response) -> Bool {
  id = answer.outline else return false
  at = @page.place_of(id) else return false
  if @link_heard() is some(link) { return link == at }
  at == @item_place() or @page.elements[at].role is not :link
}

// A link that was read as one gets a click. Otherwise an editable field gets the keys, and any
// other control gets a click, or else the nearest link does.
spec fn Reader.activated(self, before: Reader, answer: Response) -> Bool {
  item = before.cursor?.item else return answer.action is none and @cursor is none
  if @item_place() != item or item >= @page.elements.size { return false }
  element = @page.elements[item]
  if before.link_heard() is none and @page.is_editable(item) {
    return @keys_go_to() == element.id and answer.action == :focus(element.id)
  }

  target = before.link_heard() else match element.role.kind {
    :field => none
    :button => some(item)
    else => @page.link_around(item)
  }

  @keys_go_to() is none
    and if target is some(at) and not is_within_disabled(@page.elements, at) {
      answer.action == :click(@page.elements[at].id)
    } else {
      answer.action is none and answer.obstacle is not none
    }
}

// The element is exposed, and the cursor is on it or inside it.
spec fn Reader.is_in_exposed(self, id: Id) -> Bool {
  @page.place_of(id) is some(at)
    and @page.holds(at, @item_place())
    and not is_within_hidden(@page.elements, at)
}

spec fn Reader.may_act_on(self, id: Id) -> Bool {
  @is_in_exposed(id)
    and @page.place_of(id) is some(at)
    and not is_within_disabled(@page.elements, at)
}

// The cursor goes to the first item of the next cell in the same table, and that cell is outlined.
spec fn Reader.moved_by_cell(self, before: Reader, direction: Direction, answer: Response) -> Bool {
  start = before.table_spot() else return answer.obstacle == :not_in_cell
  if not before.tables.has(start.table) { return false }
  grid = before.tables.grid(start.table)
  if answer.obstacle is not none { return grid.ends_at(start.spot, direction) }
  @table_spot() is some(end)
    and end.table == start.table
    and grid.is_step(start.spot, direction, end.spot)
    and @page.starts_with(end.spot.cell.place, @item_place())
    and answer.outline == @page.elements[end.spot.cell.place].id
}

// If the cursor is still in the cell that a move by cell took it to, it's in the same part of it.
spec fn Reader.keeps_slot(self, before: Reader, item: Int, spot: TableSpot?) -> Bool {
  was = before.cursor?.spot?.spot else return true
  place = recovery.new_place(before.page, was.cell.place, @page) else return true
  if not @page.holds(place, item) { return true }
  now = @tables.spot_of(place) else return true
  spot is some(kept)
    and kept.table == now.table
    and kept.spot.cell == now.spot.cell
    and kept.spot.is_like(was)
}

spec fn Reader.announced_headers(
  self,
  known: Surroundings,
  answer: Response,
  is_quiet: Bool,
) -> Bool {
  headers = headers_in_frames(@around.frames)
  headers_among(answer.phrases) == known.changed(@page, headers, is_quiet)
    and known.learn(@around.heard, @page, headers, is_quiet)
}

// Every move lands on an item, apart from one between the words of the same item.
spec fn Reader.landed(self, before: Reader, command: Command, answer: Response) -> Bool {
  before.is_move(command, answer)
    and (command is not :next_word | :previous_word or @item_place() != before.item_place())
}

// An update doesn't speak the cursor's item if it's being edited. Nor does it if the item and all
// that's around it would sound just as they did, apart from a container's size, and it's still in
// any link that was read as one.
spec fn Reader.is_quiet_after(self, before: Reader) -> Bool {
  was = before.cursor else return false
  now = @cursor else return false
  now.is_editing
    or (@position()?.element == before.position()?.element
      and speech.describe_item(@page, now.item).phrases
        == speech.describe_item(before.page, was.item).phrases
      and (every frame in before.around.frames {
        not sounds_different(before.page, frame.place, @page, now.item)
      })
      and (was.link is none or @still_in_link(before) is not none))
}

spec fn sounds_different(before: Page, at: Size, after: Page, item: Int) -> Bool {
  recovery.new_place(before, at, after) is some(place)
    and after.holds(place, item)
    and (speech.describe_details(after, place) != speech.describe_details(before, at)
      or (before.elements[at].role.kind is :container | :landmark
        and after.elements[place].role.kind is :container | :landmark
        and names.given_name(after, place).text != names.given_name(before, at).text))
}

// The new place of the link that was read as one, if it's still a link around the cursor.
spec fn Reader.still_in_link(self, before: Reader) -> Size? {
  link = try recovery.new_place(before.page, try before.link_heard(), @page)
  if @page.holds(link, @item_place()) and @page.elements[link].role is :link { link } else { none }
}

spec fn Reader.announced(self, before: Reader, announcements: [Announcement]) -> Bool {
  any drafts: List<Draft> {
    announcing.tell_all(drafts, before.change_to(@page, @cursor?.item))
      and announcing.are_made_from(announcements, drafts)
      and @history.follows(before.history, drafts)
  }
}

spec fn Reader.recalled(self, n: Int, answer: Response) -> Bool {
  answer.outline == @position()?.element
    and if @history.recall(n) is some(phrases) {
      answer.phrases == phrases and answer.obstacle is none
    } else {
      answer.obstacle == :no_announcement
        and answer.phrases == [Phrase { kind: :notice, text: "no announcement" }]
    }
}
