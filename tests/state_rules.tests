// Tries what's said of the rows, list items, cells and containers around the cursor, on random
// pages.
import browse { Command, Element, Phrase, Reader, Response }
import random
import ./model { pick }

fn can_have_details(element: Element) -> Bool {
  element.role is :row | :list_item
    or model.cells.has(element.role)
    or model.is_container(element.role)
}

// Gives those elements words of their own, and new states to one in every so many.
fn with_details(edit rng: random.Rng, take page: List<Element>, one_in: Int) -> List<Element> {
  for edit it in page {
    if not can_have_details(it) { continue }
    it.labelled_by = []
    it.described_by = []
    if model.is_container(it.role) or it.label != "" { it.label = "label{it.id}" }
    if rng.below(one_in) > 0 { continue }
    it.is_selected = rng.below(2) == 0
    it.is_invalid = rng.below(2) == 0
    it.description = pick<Text>(edit rng, ["", "about{it.id}", "more{it.id}"])
  }

  page
}

fn details(page: [Element], element: Element) -> List<Text> {
  if not can_have_details(element) or model.is_one_item(page, element) { return [] }
  texts: List<Text> = [
    if model.cells.has(element.role) { element.label } else { "" },
    if element.is_selected { "selected" } else { "" },
    if element.is_invalid { "invalid" } else { "" },
    if element.is_read_only { "read only" } else { "" },
    element.description,
  ]

  texts.filter(text => text != "")
}

// Returns the details of each element around the cursor, outermost first.
fn details_around(page: [Element], reader: Reader) -> Map<Int, List<Text>> {
  position = reader.position() else return Map()
  around = model.lineage(page, position.element).reversed().filter(can_have_details)
  Map.of(around, it => (it.id, details(page, it)))
}

// Leaves out what other tests look at. A container's announcement is cut down to its label.
fn gist(phrases: [Phrase]) -> List<Text> {
  phrases
    .filter(it => it.kind is not :left | :coordinate | :header | :notice)
    .map(it => if it.kind is :entered { Text(it.text.cut(' ').0) } else { it.text })
}

// Expects the details of each element that's due, and returns what was said after them.
fn after_details(response: Response, around: Map<Int, List<Text>>, due: [Int]) -> List<Text> {
  entered = gist(response.phrases.filter(it => it.kind is :entered))
  var expected = List<Text>()
  for id, texts in around {
    if entered.has("label{id}") { expected.push("label{id}") }
    if entered.has("label{id}") or due.has(id) { expected.extend(texts) }
  }

  said = gist(response.phrases)
  expect said.first_items(expected.size) == expected
  copy said[expected.size..]
}

fn item_alone(take reader: Reader) -> List<Text> { gist(reader.run(:repeat).phrases) }

test "a command gives the details of just what it enters, ahead of the item" (seed: u32) {
  var rng = random.new(seed)
  page = with_details(edit rng, model.random_page(edit rng), 1)
  var reader = Reader.new(page)
  for _ in 0..60 {
    before = details_around(page, reader)
    command = pick<Command>(edit rng, [:next, :where_am_i, model.random_command(edit rng)])
    response = reader.run(command)
    around = details_around(page, reader)
    due = around.keys().filter(id => command is :where_am_i or not before.has(id))
    rest = after_details(response, around, due)
    if command is :next | :previous | :first | :last | :where_am_i and response.obstacle is none {
      expect rest == item_alone(reader)
    }

    for id, texts in around {
      expect not rest.any(text => texts.has(text) and (text == "about{id}" or text == "more{id}"))
    }
  }
}

test "an update gives the details that changed, and then the item, unless it's edited" (seed: u32) {
  var rng = random.new(seed)
  page = with_details(edit rng, model.random_page(edit rng), 1)
  for item in model.items_under(page, none) {
    var reader = Reader.new(page)
    _ = reader.run(pick<Command>(edit rng, [:go_to(item), :focus(item)]))
    _ = reader.run(:repeat)
    (before, item_before) = (details_around(page, reader), item_alone(reader))
    replaced = pick(edit rng, model.lineage(page, item)).id
    changed =
      pick(edit rng, [page, model.changed_page(edit rng, page), model.with_new_id(page, replaced)])
    after = with_details(edit rng, changed, 4)
    response = reader.update(after)
    now_on = response.position?.element else continue

    is_editing = response.keys_go_to is not none
    differing = model.lineage(after, now_on)
      .filter(it => before.get(it.id) is some(was) and was != details(after, it))
      .map(it => it.id)
    around = details_around(after, reader)
    due = around.keys().filter(id => not before.has(id) or (differing.has(id) and not is_editing))
    is_unchanged = now_on == item and differing.is_empty() and item_alone(reader) == item_before
    expect after_details(response, around, due)
      == if is_editing or is_unchanged { [] } else { item_alone(reader) }
  }
}

// Changes a few labels and texts, and so the names that refer to them. Hiding may change a size.
fn reworded(edit rng: random.Rng, page: [Element]) -> List<Element> {
  page.map(it => match rng.below(16) {
    0..=2 => Element { ..it, label: pick<Text>(edit rng, ["", " label ", "other"]) }
    3..=5 => Element { ..it, text: "new" }
    6 => Element { ..it, is_invalid: true }
    7 => Element { ..it, is_hidden: not it.is_hidden }
    else => it
  })
}

test "an update speaks just the containers that it renames, as on the way in, unless editing" (
  seed: u32,
) {
  var rng = random.new(seed)
  page = model.random_page(edit rng)
  for item in model.items_under(page, none) {
    var reader = Reader.new(page)
    _ = reader.run(pick<Command>(edit rng, [:go_to(item), :focus(item)]))
    if rng.below(2) == 0 { _ = reader.run(:activate) }
    known = Map.of(model.containers_around(page, item), id => (id, reader.name_of(id)))
    after = reworded(edit rng, page)
    response = reader.update(after)
    now_on = response.position?.element else continue

    around = model.containers_around(after, now_on)
    renamed = around.filter(id => {
      response.keys_go_to is none and known.has(id) and known[id] != reader.name_of(id)
    })

    way_in = Reader.new(after).run(:go_to(now_on)).phrases.filter(it => it.kind is :entered)
    var due = List<Phrase>()
    for depth, id in around {
      if renamed.has(id) or not known.has(id) { due.push(way_in[depth]) }
    }

    expect response.phrases.filter(it => it.kind is :entered) == due
    expect response.phrases.count(it => it.kind is :left)
      == known.count((id, _) => not around.has(id))
    alone = item_alone(reader)
    if not renamed.is_empty() {
      expect gist(response.phrases).last_items(alone.size) == alone
    }
  }
}
