// The commands that move by item, word, target and cell.
part of reader

// What's behind the cursor is before this place.
fn Reader.place(self) -> Size { @cursor?.item else 0 }

// What's ahead of the cursor is at or after this place.
fn Reader.place_after(self) -> Size {
  if @cursor is some(cursor) { cursor.item + 1 } else { 0 }
}

fn Reader.move_or_refuse(edit self, found: Size?, otherwise: Obstacle) -> Response {
  proved require if found is some(item) { @page.has_item_at(item) }

  if found is some(item) { @move_to(item) } else { @refuse(otherwise) }
}

fn Reader.move_to(edit self, item: Size) -> Response {
  proved require @page.has_item_at(item)

  changes = @arrive(Cursor { item })
  @respond(changes + speech.describe_item(@page, item).phrases)
}

fn Reader.next_word(edit self) -> Response {
  if @cursor is some(cursor) {
    word = if cursor.word is some(current) { current + 1 } else { 0 }
    if words.of_item(@page, cursor.item).get(word) is some(text) {
      return @move_in_item(word, text)
    }
  }

  item = @page.item_from(@place_after()) else return @refuse(:end_of_page)
  @enter_by_word(item)
}

fn Reader.previous_word(edit self) -> Response {
  if @cursor is some(cursor) and cursor.word is some(current) and current > 0 {
    return @move_in_item(current - 1, words.of_item(@page, cursor.item)[current - 1])
  }

  item = @page.item_before(@place()) else return @refuse(:start_of_page)
  @enter_by_word(item, is_from_end: true)
}

fn Reader.move_in_item(edit self, word: Size, text: Str) -> Response {
  proved require if @cursor is some(cursor) { word < words.of_item(@page, cursor.item).size }

  if edit @cursor is some(cursor) {
    cursor = Cursor { ..cursor, word, is_editing: false, link: none }
  }

  @respond([Phrase { kind: :word, text }])
}

// An item that has no words, such as a button without a name, is still a stop.
fn Reader.enter_by_word(edit self, item: Size, is_from_end: Bool = false) -> Response {
  proved require @page.has_item_at(item)

  texts = words.of_item(@page, item)
  if texts.is_empty() { return @move_to(item) }
  word = if is_from_end { texts.size - 1 } else { 0 }
  var phrases = @arrive(Cursor { item, word })
  say(edit phrases, :word, texts[word])
  @respond(phrases + speech.describe_role(@page, item))
}

fn Reader.find(self, id: Id) -> Found? {
  element = try @page.place_of(id)
  Found { element, item: try @page.item_for(element) }
}

fn Reader.jump(edit self, destination: Found?, otherwise: Obstacle) -> Response {
  proved require if destination is some(found) {
    @page.has_item_at(found.item) and @page.is_read_by(found.element, found.item)
  }

  found = destination else return @refuse(otherwise)
  element = @page.elements[found.element]
  if element.role.kind is not :span or @page.items_in(found.element).size <= 1 {
    return @move_to(found.item)
  }

  // Someone who skims by headings or links wants all of each, and not just its first item.
  link = if element.role is :link { some(found.element) } else { none }
  changes = @arrive(Cursor { item: found.item, link })
  answer = @respond(changes + speech.describe_element(@page, found.element).phrases)
  Response { ..answer, outline: element.id }
}

fn Reader.move_by_cell(edit self, direction: Direction) -> Response {
  start = @table_spot() else return @refuse(:not_in_cell)
  spot = @tables.grid(start.table).step(start.spot, direction) else return @refuse(:edge_of_table)
  items = @page.items_in(spot.cell.place)
  first = items[0]  // An exposed cell is an item or holds one.
  var phrases = @arrive(Cursor { item: first, spot: TableSpot { table: start.table, spot } })
  spec headers = headers_among(phrases)
  for item in items {
    invariant headers_among(phrases) == headers

    phrases.append(speech.describe_item(@page, item).phrases)
  }

  Response { ..@respond(phrases), outline: @page.elements[spot.cell.place].id }
}

fn Reader.table_spot(self) -> TableSpot? {
  cursor = try @cursor
  cursor.spot else @tables.spot_around(@page, cursor.item)
}
