// The commands that operate a control, or change where keys go.
part of reader

fn Reader.activate(edit self) -> Response {
  cursor = @cursor else return @refuse(:nothing_to_activate)
  item = cursor.item
  if cursor.link is none and @page.is_editable(item) {
    @cursor = Cursor { ..cursor, word: none, is_editing: true }
    return Response { ..@respond([]), action: :focus(@page.elements[item].id) }
  }

  target = if cursor.link is some(link) {
    link
  } else if @page.elements[item].role.is_control() {
    item
  } else {
    @page.link_around(item) else return @refuse(:nothing_to_activate)
  }

  if @page.branches[target].is_disabled { return @refuse(:unavailable) }
  if @page.elements[target].role.kind is :field { return @refuse(:read_only) }
  Response { ..@respond([]), action: :click(@page.elements[target].id) }
}

fn Reader.follow_focus(edit self, id: Id) -> Response {
  // The toolkit is only confirming the focus that `activate` asked for.
  if @keys_go_to() == id { return @respond([]) }

  @stop_editing()
  found = @find(id) else return @refuse(:not_exposed)

  // If the focus is on a dialog that starts with a field, the field doesn't have it.
  is_on_item = found.item <= found.element
  if not is_on_item or not @page.is_editable(found.item) { return @jump(found, :not_exposed) }

  changes = @arrive(Cursor { item: found.item, is_editing: true })
  @respond(changes + speech.describe_item(@page, found.item).phrases)
}

fn Reader.stop_editing(edit self) {
  if edit @cursor is some(cursor) { cursor.is_editing = false }
}
