// Random pages, and a slow, plain account of them that's written from README.md and uses none of
// the package's code.
import browse { Command, Direction, Element, Level, Role, Target }
import random

const common_roles: List<Role> = [
  :generic,
  :text,
  :text,
  :heading,
  :link,
  :list,
  :list_item,
  :main,
  :table,
  :cell,
  :image,
  :button,
  :text_box,
  :password_box,
]

// A control is either clicked, or is a field.
pub const clicked_controls: List<Role> = [
  :button,
  :check_box,
  :radio_button,
  :switch,
  :tab,
  :menu_item,
  :option,
]

pub const fields: List<Role> = [:text_box, :password_box, :combo_box, :spin_button, :slider]
pub const controls: List<Role> = clicked_controls + fields
pub const cells: List<Role> = [:cell, :column_header, :row_header]
const graphics: List<Role> = [:image, :separator, :progress_bar]
const unannounced: List<Role> = [:generic, :text, :paragraph, :list_item, :row, :heading, :link]

// Ids are drawn from so few that references often form circles, and two pages often share some.
const id_count = 40

pub fn pick<T: Copy + Owned>(edit rng: random.Rng, choices: [T]) -> T {
  choices[rng.below(choices.size)]
}

fn some_ids(edit rng: random.Rng) -> List<Int> {
  var ids = List<Int>()
  while rng.below(4) == 0 { ids.push(rng.below(id_count)) }
  ids
}

fn random_role(edit rng: random.Rng, parent: Role?) -> Role {
  if rng.below(8) == 0 { return pick(edit rng, Role.all) }
  if parent == :table { return :row }
  if parent == :row { pick(edit rng, cells) } else { pick(edit rng, common_roles) }
}

pub fn random_page(edit rng: random.Rng) -> List<Element> {
  var ids = List.filled_by(id_count, id => id), page = List<Element>(), open = List<Element>()
  rng.shuffle(edit ids)
  for id in ids[..rng.below(id_count)] {
    while not open.is_empty() and rng.below(5) < 2 { _ = open.pop() }
    element = Element {
      id,
      parent: open.last()?.id,
      role: random_role(edit rng, open.last()?.role),
      text: pick<Text>(edit rng, ["", "", " ", "one", "two words"]),
      label: if rng.below(6) == 0 { "label" } else { "" },
      labelled_by: some_ids(edit rng),
      described_by: some_ids(edit rng),
      headers: some_ids(edit rng),
      is_hidden: rng.below(10) == 0,
      is_disabled: rng.below(12) == 0,
      is_read_only: rng.below(8) == 0,
      level: pick<Level?>(edit rng, [none, 1, 2]),
      row_span: u32(1 + rng.below(2)),
      column_span: u32(1 + rng.below(2)),
    }

    page.push(element)
    if rng.below(2) == 0 or element.role is :table | :row { open.push(element) }
  }

  page
}

// Puts another element that's just the same in one's place.
pub fn with_new_id(page: [Element], id: Int) -> List<Element> {
  page.map(it => Element {
    ..it,
    id: if it.id == id { -2 - id } else { it.id },
    parent: if it.parent == id { -2 - id } else { it.parent },
  })
}

// Hides, shows, rewords, removes and replaces a few elements, or now and then replaces them all.
pub fn changed_page(edit rng: random.Rng, page: [Element]) -> List<Element> {
  if rng.below(5) == 0 { return random_page(edit rng) }
  var changed = List<Element>()
  for element in page {
    if element.parent is some(parent) and not changed.any(it => it.id == parent) { continue }
    match rng.below(16) {
      0 => {}
      1 => changed.push(Element { ..element, is_hidden: not element.is_hidden })
      2 => changed.push(Element { ..element, is_disabled: not element.is_disabled })
      3 => changed.push(Element { ..element, text: if element.text == "" { "new" } else { "" } })
      else => changed.push(element)
    }
  }

  if rng.below(3) == 0 { with_new_id(changed, rng.below(id_count)) } else { changed }
}

pub fn random_command(edit rng: random.Rng) -> Command {
  target = pick<Target>(edit rng, [:heading, :link, :control, :field, :list, :table, :landmark])
  direction = pick(edit rng, Direction.all)
  id = rng.below(id_count)
  pick<Command>(edit rng, [
    :next,
    :previous,
    :first,
    :last,
    :next_word,
    :previous_word,
    :next_of(target),
    :previous_of(target),
    :cell(direction),
    :cell(direction),
    :go_to(id),
    :repeat,
    :activate,
    :focus(id),
    :stop_editing,
  ])
}

fn element_of(page: [Element], id: Int) -> read Element {
  page.first_where(it => it.id == id) else panic("no element has the id {id}")
}

// Returns an element, then its parent, and so on, as the toolkit gave them.
pub fn given_lineage(page: [Element], id: Int) -> List<Element> {
  element = element_of(page, id)
  var found: List<Element> = [element]
  if element.parent is some(parent) { found.append(given_lineage(page, parent)) }
  found
}

pub fn is_hidden(page: [Element], id: Int) -> Bool {
  given_lineage(page, id).any(it => it.is_hidden)
}

// Returns true if an element is hidden, and no reference leads to it, or to anything hidden around
// it.
pub fn is_hidden_and_unreferenced(page: [Element], id: Int) -> Bool {
  hidden = given_lineage(page, id).filter(it => is_hidden(page, it.id))
  referenced = page.flat_map(it => it.labelled_by + it.described_by + it.headers)
  not hidden.is_empty() and not hidden.any(it => referenced.has(it.id))
}

pub fn is_disabled(page: [Element], id: Int) -> Bool {
  given_lineage(page, id).any(it => it.is_disabled)
}

pub fn is_control(role: Role) -> Bool { controls.has(role) }

fn has_a_control(page: [Element], element: Element) -> Bool {
  if element.is_hidden or graphics.has(element.role) { return false }
  is_control(element.role) or page.any(it => it.parent == element.id and has_a_control(page, it))
}

// Returns the control that an element is inside, if it's read as though it came just after that.
pub fn outer_control(page: [Element], element: Element) -> Element? {
  if not is_control(element.role) and not is_container(element.role) { return none }
  if not has_a_control(page, element) { return none }
  above = given_lineage(page, try element.parent)
  if above.any(it => it.is_hidden or graphics.has(it.role) or it.role is :password_box) {
    return none
  }

  nearest = try above.first_where(it => is_control(it.role) or is_container(it.role))
  if is_control(nearest.role) { nearest } else { none }
}

// All that follows is about the tree as it's read.
fn parent_of(page: [Element], element: Element) -> Int? {
  if outer_control(page, element) is some(outer) { parent_of(page, outer) } else { element.parent }
}

pub fn children(page: [Element], parent: Int?) -> List<Element> {
  page.filter(it => parent_of(page, it) == parent)
}

pub fn lineage(page: [Element], id: Int) -> List<Element> {
  element = element_of(page, id)
  var found: List<Element> = [element]
  if parent_of(page, element) is some(parent) { found.append(lineage(page, parent)) }
  found
}

pub fn ids_in_order(page: [Element], parent: Int? = none) -> List<Int> {
  children(page, parent).flat_map(it => [it.id] + ids_in_order(page, it.id))
}

// Returns false for an element that's hidden, or is read as part of another.
pub fn is_reachable(page: [Element], id: Int) -> Bool {
  not is_hidden(page, id) and not lineage(page, id)[1..].any(it => is_one_item(page, it))
}

// Returns the first item that an element is, or holds.
pub fn first_item_in(page: [Element], id: Int) -> Int? {
  try items_under(page, none).first_where(item => lineage(page, item).any(it => it.id == id))
}

// Returns the item that an exposed element is read as part of, along with all else that's in it.
pub fn whole_item(page: [Element], id: Int) -> Int? {
  if is_hidden(page, id) { return none }
  lineage(page, id).last_where(it => is_one_item(page, it))?.id
}

pub fn item_for(page: [Element], id: Int) -> Int? {
  whole_item(page, id) else first_item_in(page, id)
}

// Returns the containers that an item is announced as being in, outermost first.
pub fn containers_around(page: [Element], id: Int) -> List<Int> {
  lineage(page, id).filter(it => is_container(it.role)).map(it => it.id).reversed()
}

pub fn is_container(role: Role) -> Bool {
  not (unannounced.has(role) or is_control(role) or cells.has(role) or graphics.has(role))
}

pub fn items_under(page: [Element], parent: Int?) -> List<Int> {
  var items = List<Int>()
  for element in children(page, parent) {
    if element.is_hidden { continue }
    if is_one_item(page, element) {
      items.push(element.id)
      continue
    }

    if not element.text.is_blank() { items.push(element.id) }
    items.append(items_under(page, element.id))
  }

  items
}

pub fn is_one_item(page: [Element], element: Element) -> Bool {
  if (controls + graphics).has(element.role) { return true }
  is_cell = cells.has(element.role)
  if is_cell and element.label == "" and element.labelled_by.is_empty() {
    return items_under(page, element.id).is_empty()
  }

  (is_cell or element.role is :heading | :link) and not holds_a_stop(page, element)
}

fn holds_a_stop(page: [Element], element: Element) -> Bool {
  children(page, element.id).any(child => {
    if child.is_hidden or graphics.has(child.role) { return false }
    (controls + cells).has(child.role)
      or child.role is :heading | :link
      or holds_a_stop(page, child)
  })
}
