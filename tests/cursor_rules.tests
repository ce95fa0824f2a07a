// Tries the rules about keys, clicks and updates on random pages.
import browse { Action, Command, Element, Reader, Response }
import random
import ./model { is_disabled, pick }
import ./table_model { around, count_kept }

// Returns the item, if it's a field that the user can change.
fn editable(page: [Element], item: Int?) -> Int? {
  element = model.lineage(page, try item)[0]
  is_open = not element.is_read_only and not is_disabled(page, element.id)
  if model.fields.has(element.role) and is_open { element.id } else { none }
}

fn click(page: [Element], id: Int) -> Action? {
  if is_disabled(page, id) { none } else { :click(id) }
}

// `link` is the one that the user has just heard read as one, if any.
fn activation(page: [Element], item: Int?, link: Int?) -> Action? {
  if link is some(id) { return click(page, id) }
  if editable(page, item) is some(field) { return :focus(field) }
  lineage = model.lineage(page, try item)
  if model.fields.has(lineage[0].role) { return none }
  target = try lineage.first_where(it => model.clicked_controls.has(it.role) or it.role is :link)
  click(page, target.id)
}

// Returns the link that the user last heard read as one, if they've heard no item or word since.
fn link_heard(page: [Element], before: Int?, response: Response) -> Int? {
  if response.phrases.all(it => it.kind is :notice) { return before }
  link = model.lineage(page, try response.outline)[0]
  is_read_as_one = link.role is :link and link.id != response.position?.element
  if is_read_as_one { link.id } else { none }
}

test "keys and clicks go just where the user sent them" (seed: u32) {
  var rng = random.new(seed)
  page = model.random_page(edit rng)
  var reader = Reader.new(page), link: Int? = none
  for element in page {
    for command in [:focus(element.id), model.random_command(edit rng), Command.activate] {
      (was_on, was_editing) = (reader.position()?.element, reader.keys_go_to())
      response = reader.run(command)
      expect response.action
        == if command is :activate { activation(page, was_on, link) } else { none }
      expect response.keys_go_to == match command {
        :activate => if link is none { editable(page, was_on) } else { none }
        :focus(id) if page.any(it => it.id == id) => editable(page, model.whole_item(page, id))
        :focus(_) | :stop_editing => none
        :repeat | :where_am_i => was_editing
        else => if response.obstacle is none { none } else { was_editing }
      }

      link = link_heard(page, link, response)
    }
  }
}

// This goes by what the user hears, and not by whether the link is still around the cursor.
test "whatever updates do, a link that was heard last is clicked, or nothing is" (seed: u32) {
  var rng = random.new(seed)
  original = model.random_page(edit rng)
  for element in original {
    var page = original, reader = Reader.new(original)
    var link = link_heard(page, none, reader.run(:go_to(element.id)))
    while link is some(id) {
      expect reader.run(:activate).action == click(page, id)
      page = pick(edit rng, [page, model.changed_page(edit rng, page), model.with_new_id(page, id)])
      heard = reader.update(page).speech()
      var asker = copy reader
      if reader.position() is none or heard.ends_with(asker.run(:repeat).speech()) { link = none }
      expect link is none or page.any(it => it.id == id)
    }

    expect reader.run(:activate).action == activation(page, reader.position()?.element, none)
  }
}

// Returns what an item is inside, innermost first. That includes an outer control, but not its
// parts.
fn elements_around(page: [Element], item: Int) -> List<Int> {
  model.given_lineage(page, item)[1..].map(it => it.id).filter(id => model.is_reachable(page, id))
}

// Returns the item that stands for an earlier page's, by the rule in NOTES.md.
fn replacement(before: [Element], item: Int, after: [Element]) -> Int? {
  exposed = model.ids_in_order(after).filter(id => not model.is_hidden(after, id))
  items = model.items_under(after, none)
  survivors =
    before.map(it => it.id).filter(id => exposed.has(id) and not model.is_hidden(before, id))
  if survivors.has(item) and model.item_for(after, item) is some(same) { return same }
  for outer in elements_around(before, item).filter(id => survivors.has(id)) {
    whole = model.whole_item(after, outer) else continue
    if not items.any(it => elements_around(after, it).has(whole)) { return whole }
  }

  earlier =
    model.ids_in_order(before).split_where(id => id == item)[0].last_where(id => survivors.has(id))
  rest = if earlier is some(kept) { exposed.split_where(id => id == kept)[1] } else { exposed }
  copy (rest.first_where(id => items.has(id)) else items.last())
}

test "an update puts the cursor on the item that stands for its own" (seed: u32) {
  var rng = random.new(seed)
  before = model.random_page(edit rng)
  for item in model.items_under(before, none) {
    var reader = Reader.new(before)
    was_editing = reader.run(pick<Command>(edit rng, [:go_to(item), :focus(item)])).keys_go_to
    after = model.changed_page(edit rng, before)
    response = reader.update(after)
    landing = replacement(before, item, after)
    expect response.position?.element == landing and response.action is none
    expect response.keys_go_to
      == if landing == was_editing { editable(after, landing) } else { none }
  }
}

// `depth` is how many containers the user has been told that they're in.
fn expect_sound(page: [Element], response: Response, edit depth: Int) {
  depth += response.phrases.count(it => it.kind is :entered)
    - response.phrases.count(it => it.kind is :left)
  position = response.position else {
    expect depth == 0 and response.keys_go_to is none and response.outline is none
    return
  }

  expect model.items_under(page, none).has(position.element)
  expect depth == model.containers_around(page, position.element).size
  expect response.outline is some(id) and not model.is_hidden(page, id)
  if response.keys_go_to is some(id) {
    lineage = model.lineage(page, id)
    expect id == position.element and model.fields.has(lineage[0].role)
    expect not lineage[0].is_read_only and not model.is_disabled(page, id)
  }
}

// Counts the containers that an update has renamed with the cursor still in them.
fn count_renamed(old_page: [Element], before: Reader, page: [Element], after: Reader) -> Int {
  was_in = around(old_page, table_model.areas(old_page).keys(), before)
  kept = count_kept(was_in, around(page, table_model.areas(page).keys(), after))
  was_in[..kept].count(
    it => model.is_container(it.role) and before.name_of(it.id) != after.name_of(it.id)
  )
}

test "any run of commands and updates leaves the cursor on an item" (seed: u32) {
  var rng = random.new(seed)
  var page = model.random_page(edit rng)
  var reader = Reader.new(page), depth = 0
  for _ in 0..12 {
    for _ in 0..8 {
      expect_sound(page, reader.run(model.random_command(edit rng)), edit depth)
    }

    (was_at, was_editing) = (reader.position(), reader.keys_go_to())
    (old_page, before) = (page, reader)
    page = model.changed_page(edit rng, page)
    response = reader.update(page)

    // A renamed container is spoken as on the way in, though the user is already in it.
    if response.keys_go_to is none { depth -= count_renamed(old_page, before, page, reader) }
    expect_sound(page, response, edit depth)
    expect response.keys_go_to is none or response.keys_go_to == was_editing
    if was_at is some(position) {
      items = model.items_under(page, none)
      expect (response.position is none) == items.is_empty()
      if items.has(position.element) { expect response.position?.element == position.element }
    }
  }
}
