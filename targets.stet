// Finds the next or previous heading, link and so on.
import ./element { Element, Level }
import ./page { Page }

pub type Target =
  | heading
  | heading_at(Level)
  | link
  | control  // A button, a check box, a text box and so on.
  | button
  | field  // A control that takes keys, such as a text box or a slider.
  | image
  | list
  | table
  | landmark

fn Target.matches(self, element: Element) -> Bool {
  role = element.role
  match self {
    :heading => role is :heading
    :heading_at(level) => role is :heading and element.level == level
    :link => role is :link
    :control => role.is_control()
    :button => role is :button
    :field => role.kind is :field
    :image => role is :image
    :list => role is :list
    :table => role is :table
    :landmark => role.kind is :landmark
  }
}

// An element that was looked for, and the first item in it, which may be the element itself.
internal data Found { element: Size, item: Size }

internal spec fn starts_at(page: Page, target: Target, item: Int) -> Bool {
  any at, element in page.elements { target.matches(element) and page.starts_with(at, item) }
}

internal spec fn none_starts_in(page: Page, target: Target, start: Int, end: Int) -> Bool {
  every item in start..end { not starts_at(page, target, item) }
}

spec fn Found.is_for(self, page: Page, target: Target) -> Bool {
  page.starts_with(@element, @item) and target.matches(page.elements[@element])
}

// Finds the first target whose first item is at or after `start`.
internal fn first_from(page: Page, start: Size, target: Target) -> Found? {
  claim if result is some(found) { start <= found.item and found.is_for(page, target) }
  claim none_starts_in(page, target, start, result?.item else page.elements.size)

  for at in start..page.elements.size {
    if begun_by(page, at, target) is some(element) { return Found { element, item: at } }
  }

  none
}

// Finds the last target whose first item is before `end`.
internal fn last_before(page: Page, end: Size, target: Target) -> Found? {
  require end <= page.elements.size

  claim if result is some(found) { found.item < end and found.is_for(page, target) }
  claim none_starts_in(page, target, (result?.item else -1) + 1, end)

  for at in reverse 0..end {
    if begun_by(page, at, target) is some(element) { return Found { element, item: at } }
  }

  none
}

// Returns the innermost target whose first item is at this place.
fn begun_by(page: Page, at: Size, target: Target) -> Size? {
  require at < page.elements.size

  claim if result is some(element) {
    Found { element, item: at }.is_for(page, target)
  } else {
    not starts_at(page, target, at)
  }

  if not page.is_item(at) { return none }
  earlier_item = page.item_before(at) else -1
  var next: Size? = at
  while next is some(place) and place > earlier_item {
    decreases (next else -1) + 1
    invariant if next is some(outer) { page.holds(outer, at) }
    invariant every passed in ((next else -1) + 1)..=at {
      not (page.holds(passed, at) and target.matches(page.elements[passed]))
    }

    if target.matches(page.elements[place]) { return place }
    next = page.branches[place].parent
  }

  none
}
