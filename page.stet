// Checks a toolkit's tree, and works out which of its elements the cursor stops at.
//
// An element is known by its place in reading order, so everything inside one follows it in a
// single run. Nothing here recurses, since a page decides how deep its tree is. A control that was
// given inside another is moved out first, so a Page holds the tree as it's read.
part inner_controls, proofs/page, proofs/inner_controls

import unicode
import ./element { Element, Id }
import ./passwords

pub type TreeError =
  | duplicate_id(Id)
  | parent_not_listed_first(Id)  // This is the child's id.
  | out_of_order(Id)             // Something from outside its parent is listed between the two.
  | table_too_wide(Id)           // Its cells need more than 2^62 columns.

pub TreeError is Shown {
  fn text(self) -> Text {
    match self {
      :duplicate_id(id) => "two elements have the id {id}"
      :parent_not_listed_first(id) => "the parent of element {id} isn't listed before it"
      :out_of_order(id) => "element {id} is listed apart from the rest of its parent's contents"
      :table_too_wide(id) => "table {id} has too many columns to count"
    }
  }
}

// Where an element is in the tree.
internal data Branch {
  parent: Size?,
  end: Size,          // The place just past the last element inside it.
  is_hidden: Bool,    // It's hidden, or inside something that is.
  is_disabled: Bool,  // The same, for being disabled.
  is_in_field: Bool,  // It's inside a field.
  heading: Size?,     // The nearest heading that it is, or is inside.
  link: Size?,        // The same, for links.
}

// How an element is read.
internal type Reading =
  | hidden
  | whole          // It's an item, and all that's inside it is read as part of it.
  | part_of(Size)  // It's inside this whole item.
  | own_text       // Its own text is an item, and its children are read after that.
  | contents       // Only its children are read.

internal type Page {
  internal readonly elements: List<Element>,
  internal readonly branches: List<Branch>,
  internal readonly readings: List<Reading>,
  places: Map<Id, Size>,

  // The controls that others were moved out of, each with the size of its run before that.
  outer_sizes: Map<Id, Size>,
}
  claim @branches.size == @elements.size and @readings.size == @elements.size
  claim indexes(@places, @elements)
  claim describe(@branches, @elements) and nest(@branches)
  claim suit(@readings, @branches) and follow_roles(@readings, @elements)
  claim fill_cells(@readings, @branches, @elements)

// These two say what the toolkit means by its flags, in terms of its own list and nothing else.
internal spec fn is_within_hidden(elements: [Element], at: Int) -> Bool {
  decreases max(at, 0)

  if not 0 <= at < elements.size { return false }
  elements[at].is_hidden or any above in 0..at {
    elements[at].parent == elements[above].id and is_within_hidden(elements, above)
  }
}

internal spec fn is_within_disabled(elements: [Element], at: Int) -> Bool {
  decreases max(at, 0)

  if not 0 <= at < elements.size { return false }
  elements[at].is_disabled or any above in 0..at {
    elements[at].parent == elements[above].id and is_within_disabled(elements, above)
  }
}

// Each id leads to its own element, so no two elements share one.
spec fn indexes(places: Map<Id, Size>, elements: [Element]) -> Bool {
  (every at, element in elements { places.get(element.id) == at })
    and (every id, at in places { at < elements.size and elements[at].id == id })
}

spec fn describe(branches: [Branch], elements: [Element]) -> Bool {
  branches.size <= elements.size and every at, branch in branches {
    (branch.parent else -1) < at < branch.end <= elements.size
      and branch.is_hidden == is_within_hidden(elements, at)
      and branch.is_disabled == is_within_disabled(elements, at)
      and (branch.heading else -1) <= at
      and (branch.link else -1) <= at
      and if branch.parent is some(parent) {
        elements[at].parent == elements[parent].id
          and branch.end <= branches[parent].end
          and branch.is_in_field
            == (branches[parent].is_in_field or elements[parent].role.kind is :field)
          and branch.link == if elements[at].role is :link { at } else { branches[parent].link }
      } else {
        elements[at].parent is none
          and not branch.is_in_field
          and branch.link == if elements[at].role is :link { at } else { none }
      }
  }
}

// An element's run holds nothing but its descendants, and if it's hidden, so are they.
spec fn nest(branches: [Branch]) -> Bool {
  every outer, above in branches {
    every at, branch in branches {
      if outer < at < above.end {
        outer <= (branch.parent else -1)
          and branch.end <= above.end
          and (branch.is_hidden or not above.is_hidden)
      }
    }
  }
}

spec fn suit(readings: [Reading], branches: [Branch]) -> Bool {
  readings.size <= branches.size and every at, reading in readings {
    (reading is :hidden) == branches[at].is_hidden
      and (if reading is :part_of(item) {
        item < at < branches[item].end and readings[item] is :whole
      })
      and every outer in 0..at {
        if at < branches[outer].end and readings[outer] is :whole {
          reading is :hidden or reading == :part_of(outer)
        }
      }
  }
}

spec fn follow_roles(readings: [Reading], elements: [Element]) -> Bool {
  readings.size <= elements.size and every at, reading in readings {
    match elements[at].role.kind {
      :plain | :container | :landmark => reading is not :whole
      :cell | :span => true
      :graphic | :gauge | :button | :field => reading is not :own_text | :contents
    }
  }
}

spec fn has_item_in(readings: [Reading], start: Int, end: Int) -> Bool {
  any at, reading in readings { start <= at < end and reading is :whole | :own_text }
}

// A cell that isn't an item holds one, so a move by cell always has somewhere to land.
spec fn fill_cells(readings: [Reading], branches: [Branch], elements: [Element]) -> Bool {
  readings.size == branches.size == elements.size and every at, reading in readings {
    if reading is :contents and elements[at].role.kind is :cell {
      has_item_in(readings, at, branches[at].end)
    }
  }
}

internal fn Page.new(take given: List<Element>) -> Page fails TreeError {
  claim if succeeds { result.is_made_from(passwords.erase(old given)) }
  claim if succeeds { result.has_controls_of(passwords.erase(old given)) }

  move_out_inner_controls(Page.as_listed(passwords.erase(given), Map()))
}

fn Page.as_listed(take elements: List<Element>, take outer_sizes: Map<Id, Size>) -> Page
    fails TreeError {
  claim if succeeds {
    result.elements == old elements and reach_outermost_controls(result.readings, result.elements)
  }

  places = places_by_id(elements)
  branches = find_branches(elements, places)
  readings = find_readings(elements, branches)
  Page { elements, branches, readings, places, outer_sizes }
}

fn places_by_id(elements: [Element]) -> Map<Id, Size> {
  claim if succeeds { indexes(result, elements) }

  var places = Map<Id, Size>()
  for at, element in elements {
    if places.has(element.id) { fail TreeError.duplicate_id(element.id) }
    places[element.id] = at
  }

  places
}

// A list in any other order is refused, because its order and its tree would disagree about what
// comes next.
fn find_branches(elements: [Element], places: Map<Id, Size>) -> List<Branch> {
  proved require indexes(places, elements)

  claim if succeeds {
    result.size == elements.size and describe(result, elements) and nest(result)
  }

  var branches = List<Branch>()
  for at, element in elements {
    parent = parent_place(element, at, places)

    // This element ends the one before it, and that one's ancestors, up to their common parent.
    var open: Size? = Size.of(at - 1)
    while open != parent {
      decreases (open else -1) + 1
      invariant branches.size == at and describe(branches, elements) and nest(branches)
      invariant if open is some(last) { last < at and branches[last].end == elements.size }
      invariant every later in ((open else -1) + 1)..at { branches[later].end <= at }

      ended = open else fail TreeError.out_of_order(element.id)
      branches[ended].end = at
      open = branches[ended].parent
    }

    above = if parent is some(place) { some(branches[place]) } else { none }
    branches.push(Branch {
      parent,
      end: elements.size,
      is_hidden: element.is_hidden or (above?.is_hidden else false),
      is_disabled: element.is_disabled or (above?.is_disabled else false),
      is_in_field: parent is some(place)
        and (branches[place].is_in_field or elements[place].role.kind is :field),
      heading: if element.role is :heading { at } else { above?.heading },
      link: if element.role is :link { at } else { above?.link },
    })
  }

  branches
}

fn parent_place(element: Element, at: Size, places: Map<Id, Size>) -> Size? {
  id = try element.parent
  if places.get(id) is some(place) and place < at { return place }
  fail TreeError.parent_not_listed_first(element.id)
}

// What's exposed inside an element. A stop is something that a user has to be able to reach by
// itself: a control, a link, a heading or a cell.
data Contents { has_item: Bool = false, has_stop: Bool = false }

fn find_contents(elements: [Element], branches: [Branch]) -> List<Contents> {
  proved require branches.size == elements.size and describe(branches, elements)

  claim are_borne_out(result, branches, elements) and miss_no_control(result, branches, elements, 0)

  var contents = List.filled(elements.size, Contents {})
  for at, element in reverse elements {
    invariant are_borne_out(contents, branches, elements)
      and miss_no_control(contents, branches, elements, at)

    parent = branches[at].parent else continue
    if branches[at].is_hidden { continue }
    kind = element.role.kind
    is_graphic = kind is :graphic | :gauge
    has_stop =
      kind is :cell | :span | :button | :field or (contents[at].has_stop and not is_graphic)
    if has_stop { contents[parent].has_stop = true }
    if has_stop or is_graphic or contents[at].has_item or has_words(element.text) {
      contents[parent].has_item = true
    }
  }

  contents
}

fn is_read_whole(element: Element, contents: Contents) -> Bool {
  match element.role.kind {
    :plain | :container | :landmark => false
    :cell if not has_words(element.label) and element.labelled_by.is_empty() =>
      not contents.has_item
    :cell | :span => not contents.has_stop
    :graphic | :gauge | :button | :field => true
  }
}

fn find_readings(elements: [Element], branches: [Branch]) -> List<Reading> {
  proved require branches.size == elements.size and describe(branches, elements) and nest(branches)

  claim result.size == elements.size and suit(result, branches)
  claim follow_roles(result, elements) and fill_cells(result, branches, elements)
  claim reach_outermost_controls(result, elements)

  contents = find_contents(elements, branches)
  var readings = List<Reading>()
  for at, element in elements {
    invariant readings.size == at and suit(readings, branches) and follow_roles(readings, elements)
    invariant pass_over_nothing(readings, contents, elements)

    reading: Reading = if branches[at].is_hidden {
      :hidden
    } else if branches[at].parent is some(parent) and whole_item(readings, parent) is some(item) {
      :part_of(item)
    } else if is_read_whole(element, contents[at]) {
      :whole
    } else if has_words(element.text) {
      :own_text
    } else {
      :contents
    }

    readings.push(reading)
  }

  prove every at, reading in readings {
    if reading is :contents and contents[at].has_item {
      has_item_in(readings, at, branches[at].end)
    }
  } by {
    finding_an_item(readings, contents, branches, elements, at)
  }

  prove every at, reading in readings {
    if is_open_control(elements, at) and is_outermost(elements, at) { reading is not :part_of(_) }
  } by {
    reaching_a_control(readings, contents, branches, elements, at)
  }

  readings
}

// Returns the whole item that an element is, or is a part of.
fn whole_item(readings: [Reading], at: Size) -> Size? {
  require at < readings.size

  match readings[at] {
    :whole => at
    :part_of(item) => item
    :hidden | :own_text | :contents => none
  }
}

internal fn has_words(text: Str) -> Bool { not unicode.trim(text).is_empty() }

internal fn Page.place_of(self, id: Id) -> Size? {
  claim if result is some(at) { at < @elements.size and @elements[at].id == id }
  claim every at, element in @elements {
    if element.id == id { result == at }
  }

  try @places.get(id)
}

internal fn Page.is_item(self, at: Size) -> Bool {
  require at < @elements.size

  @readings[at] is :whole | :own_text
}

internal fn Page.whole_item(self, at: Size) -> Size? {
  require at < @elements.size

  claim if result is some(item) { @is_part_of(at, item) }
  claim every item in 0..@elements.size {
    if @is_part_of(at, item) { result == item }
  }

  whole_item(@readings, at)
}

internal spec fn Page.has_item_at(self, at: Int) -> Bool {
  0 <= at < @elements.size and @is_item(at)
}

internal spec fn Page.has_no_item_in(self, start: Int, end: Int) -> Bool {
  every at in start..end { not @has_item_at(at) }
}

// An element holds itself, and all that's inside it.
internal spec fn Page.holds(self, outer: Int, at: Int) -> Bool {
  0 <= outer < @elements.size and outer <= at < @branches[outer].end
}

// Returns the place just past all that's inside an element, and all that was moved out of it.
internal fn Page.end_as_given(self, at: Size) -> Int {
  require at < @elements.size

  if @outer_sizes.get(@elements[at].id) is some(size) { at + size } else { @branches[at].end }
}

internal spec fn Page.starts_with(self, outer: Int, item: Int) -> Bool {
  @holds(outer, item) and @has_item_at(item) and @has_no_item_in(outer, item)
}

// The element is an exposed part of an item that's read whole.
internal spec fn Page.is_part_of(self, at: Int, item: Int) -> Bool {
  @holds(item, at) and @readings[item] is :whole and not is_within_hidden(@elements, at)
}

internal spec fn Page.is_read_by(self, at: Int, item: Int) -> Bool {
  @is_part_of(at, item) or @starts_with(at, item)
}

// It isn't hidden, or read as part of another element.
internal spec fn Page.is_reachable(self, at: Int) -> Bool {
  0 <= at < @elements.size and @readings[at] is not :hidden | :part_of(_)
}

// Returns true for a field that the user can reach and change.
internal fn Page.is_editable(self, at: Size) -> Bool {
  require at < @elements.size

  claim result
    == (@elements[at].role is :text_box | :password_box | :combo_box | :spin_button | :slider
      and @is_reachable(at)
      and not @elements[at].is_read_only
      and not is_within_disabled(@elements, at))

  element = @elements[at]
  element.role.kind is :field
    and @is_item(at)
    and not element.is_read_only
    and not @branches[at].is_disabled
}

// Returns the nearest link that an element is, or is inside.
internal fn Page.link_around(self, at: Size) -> Size? {
  require at < @elements.size

  claim if result is some(link) { @holds(link, at) and @elements[link].role is :link }
  claim every outer in 0..=at {
    if @holds(outer, at) and @elements[outer].role is :link { outer <= (result else -1) }
  }

  proof links_are_nearest(self, at)
  @branches[at].link
}

// Returns the first item at or after `start`.
internal fn Page.item_from(self, start: Size) -> Size? {
  claim if result is some(item) { start <= item and @has_item_at(item) }
  claim every skipped in start..(result else @elements.size) { not @is_item(skipped) }

  for at in start..@readings.size {
    if @is_item(at) { return at }
  }

  none
}

// Returns the last item before `end`.
internal fn Page.item_before(self, end: Size) -> Size? {
  require end <= @elements.size

  claim if result is some(item) { item < end and @has_item_at(item) }
  claim every skipped in ((result else -1) + 1)..min(end, @elements.size) { not @is_item(skipped) }

  for at in reverse 0..end {
    if @is_item(at) { return at }
  }

  none
}

// Returns the items that an element is, or holds.
internal fn Page.items_in(self, top: Size) -> List<Size> {
  require top < @elements.size

  claim every item in result { @has_item_at(item) and @holds(top, item) }
  claim @has_no_item_in(top, result.first() else @branches[top].end)

  var items = List<Size>()
  for at in top..@branches[top].end {
    if @is_item(at) { items.push(at) }
  }

  items
}

// Returns the item that an element is read as part of, or else the first item in it.
internal fn Page.item_for(self, at: Size) -> Size? {
  require at < @elements.size

  claim if @has_item_at(at) { result == at }
  claim if result is some(item) { @has_item_at(item) and @is_read_by(at, item) }
  claim every item in 0..@elements.size {
    if @is_read_by(at, item) { result == item }
  }

  if @whole_item(at) is some(item) { return item }
  item = try @item_from(at)
  if item < @branches[at].end { item } else { none }
}

// Nothing that's hidden, or inside something hidden, is an item.
pub proof fn items_are_exposed(page: Page, at: Size) {
  require page.has_item_at(at)

  claim not is_within_hidden(page.elements, at)
}

spec fn descends_from(elements: [Element], outer: Int, at: Int) -> Bool {
  decreases max(at, 0)

  if not 0 <= at < elements.size { return false }
  at == outer or any above in 0..at {
    elements[at].parent == elements[above].id and descends_from(elements, outer, above)
  }
}

// Claims say "holds" where a toolkit would follow its `parent` ids, and the two agree.
pub proof fn holding_is_descent(page: Page, outer: Size, at: Size) {
  require outer < page.elements.size and at < page.elements.size
  decreases at

  claim page.holds(outer, at) == descends_from(page.elements, outer, at)

  if page.branches[at].parent is some(parent) { holding_is_descent(page, outer, parent) }
}
