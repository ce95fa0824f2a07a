// Random pages, and a slow, plain account of them that's written from README.md and uses none of
// the package's code.
import browse { Command, Direction, Element, Level, Role, Target }
import random

const common_roles: List<Role> = [
  :generic,
  :text,
  :text,
  :heading,
  :link,
  :list,
  :list_item,
  :main,
  :table,
  :cell,
  :image,
  :button,
  :text_box,
  :password_box,
]

pub const controls: List<Role> = [
  :button,
  :check_box,
  :radio_button,
  :switch,
  :tab,
  :menu_item,
  :option,
]

pub const fields: List<Role> = [:text_box, :password_box, :combo_box, :spin_button, :slider]
pub const cells: List<Role> = [:cell, :column_header, :row_header]
const graphics: List<Role> = [:image, :separator, :progress_bar]
const unannounced: List<Role> = [:generic, :text, :paragraph, :list_item, :row, :heading, :link]

// Ids are drawn from so few that references often form circles, and two pages often share some.
const id_count = 40

pub fn pick<T: Copy + Owned>(edit rng: random.Rng, choices: [T]) -> T {
  choices[rng.below(choices.size)]
}

fn some_ids(edit rng: random.Rng) -> List<Int> {
  var ids = List<Int>()
  while rng.below(4) == 0 { ids.push(rng.below(id_count)) }
  ids
}

fn random_role(edit rng: random.Rng, parent: Role?) -> Role {
  if rng.below(8) == 0 { return pick(edit rng, Role.all) }
  if parent == :table { return :row }
  if parent == :row { pick(edit rng, cells) } else { pick(edit rng, common_roles) }
}

pub fn random_page(edit rng: random.Rng) -> List<Element> {
  var ids = List.filled_by(id_count, id => id), page = List<Element>(), open = List<Element>()
  rng.shuffle(edit ids)
  for id in ids[..rng.below(id_count)] {
    while not open.is_empty() and rng.below(5) < 2 { _ = open.pop() }
    element = Element {
      id,
      parent: open.last()?.id,
      role: random_role(edit rng, open.last()?.role),
      text: pick<Text>(edit rng, ["", "", " ", "one", "two words"]),
      label: if rng.below(6) == 0 { "label" } else { "" },
      labelled_by: some_ids(edit rng),
      described_by: some_ids(edit rng),
      headers: some_ids(edit rng),
      is_hidden: rng.below(10) == 0,
      is_disabled: rng.below(12) == 0,
      is_read_only: rng.below(8) == 0,
      level: pick<Level?>(edit rng, [none, 1, 2]),
      row_span: u32(1 + rng.below(2)),
      column_span: u32(1 + rng.below(2)),
    }

    page.push(element)
    if rng.below(2) == 0 or element.role is :table | :row { open.push(element) }
  }

  page
}

// Puts another element that's just the same in one's place.
pub fn with_new_id(page: [Element], id: Int) -> List<Element> {
  page.map(it => Element {
    ..it,
    id: if it.id == id { -2 - id } else { it.id },
    parent: if it.parent == id { -2 - id } else { it.parent },
  })
}

// Hides, shows, rewords and removes a few elements, or now and then replaces them all.
pub fn changed_page(edit rng: random.Rng, page: [Element]) -> List<Element> {
  if rng.below(5) == 0 { return random_page(edit rng) }
  var changed = List<Element>()
  for element in page {
    if element.parent is some(parent) and not changed.any(it => it.id == parent) { continue }
    match rng.below(16) {
      0 => {}
      1 => changed.push(Element { ..element, is_hidden: not element.is_hidden })
      2 => changed.push(Element { ..element, is_disabled: not element.is_disabled })
      3 => changed.push(Element { ..element, text: if element.text == "" { "new" } else { "" } })
      else => changed.push(element)
    }
  }

  changed
}

pub fn random_command(edit rng: random.Rng) -> Command {
  target = pick<Target>(edit rng, [:heading, :link, :control, :field, :list, :table, :landmark])
  direction = pick(edit rng, Direction.all)
  id = rng.below(id_count)
  pick<Command>(edit rng, [
    :next,
    :previous,
    :first,
    :last,
    :next_word,
    :previous_word,
    :next_of(target),
    :previous_of(target),
    :cell(direction),
    :cell(direction),
    :go_to(id),
    :repeat,
    :activate,
    :focus(id),
    :stop_editing,
  ])
}

// Returns an element, then its parent, and so on.
pub fn lineage(page: [Element], id: Int) -> List<Element> {
  element = page.first_where(it => it.id == id) else panic("no element has the id {id}")
  var found: List<Element> = [element]
  if element.parent is some(parent) { found.append(lineage(page, parent)) }
  found
}

pub fn is_hidden(page: [Element], id: Int) -> Bool { lineage(page, id).any(it => it.is_hidden) }

// Returns false for an element that's hidden, or is read as part of another.
pub fn is_reachable(page: [Element], id: Int) -> Bool {
  not is_hidden(page, id) and not lineage(page, id)[1..].any(it => is_one_item(page, it))
}

// Returns the first item that an element is, or holds.
pub fn first_item_in(page: [Element], id: Int) -> Int? {
  try items_under(page, none).first_where(item => lineage(page, item).any(it => it.id == id))
}

// Returns the item that an exposed element is read as part of, along with all else that's in it.
pub fn whole_item(page: [Element], id: Int) -> Int? {
  if is_hidden(page, id) { return none }
  lineage(page, id).last_where(it => is_one_item(page, it))?.id
}

pub fn item_for(page: [Element], id: Int) -> Int? {
  whole_item(page, id) else first_item_in(page, id)
}

// Returns the containers that an item is announced as being in, outermost first.
pub fn containers_around(page: [Element], id: Int) -> List<Role> {
  lineage(page, id).map(it => it.role).filter(is_container).reversed()
}

pub fn is_container(role: Role) -> Bool {
  not (unannounced + controls + fields + cells + graphics).has(role)
}

pub fn items_under(page: [Element], parent: Int?) -> List<Int> {
  var items = List<Int>()
  for element in page {
    if element.parent != parent or element.is_hidden { continue }
    if is_one_item(page, element) {
      items.push(element.id)
      continue
    }

    if not element.text.is_blank() { items.push(element.id) }
    items.append(items_under(page, element.id))
  }

  items
}

pub fn is_one_item(page: [Element], element: Element) -> Bool {
  if (controls + fields + graphics).has(element.role) { return true }
  is_cell = cells.has(element.role)
  if is_cell and element.label == "" and element.labelled_by.is_empty() {
    return items_under(page, element.id).is_empty()
  }

  (is_cell or element.role is :heading | :link) and not holds_a_stop(page, element)
}

fn holds_a_stop(page: [Element], element: Element) -> Bool {
  page.any(child => {
    if child.parent != element.id or child.is_hidden or graphics.has(child.role) { return false }
    (controls + fields + cells).has(child.role)
      or child.role is :heading | :link
      or holds_a_stop(page, child)
  })
}
