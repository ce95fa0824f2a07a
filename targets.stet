// Finds the next or previous heading, link and so on.
import ./element { Element, Level }
import ./page { Page }

pub type Target =
  | heading
  | heading_at(Level)
  | link
  | control  // A button, a check box, a text box and so on.
  | button
  | field  // A control that takes keys, such as a text box or a slider.
  | image
  | list
  | table
  | landmark

fn Target.matches(self, element: Element) -> Bool {
  role = element.role
  match self {
    :heading => role is :heading
    :heading_at(level) => role is :heading and element.level == level
    :link => role is :link
    :control => role.is_control()
    :button => role is :button
    :field => role.kind is :field
    :image => role is :image
    :list => role is :list
    :table => role is :table
    :landmark => role.kind is :landmark
  }
}

// An element that was looked for, and the first item in it, which may be the element itself.
internal data Found { element: Size, item: Size }

// Finds the first target whose first item is at or after `start`.
internal fn first_from(page: Page, start: Size, target: Target) -> Found? {
  claim if result is some(found) { page.has_item_at(found.item) and found.element <= found.item }

  for at in start..page.elements.size {
    if begun_by(page, at, target) is some(element) { return Found { element, item: at } }
  }

  none
}

// Finds the last target whose first item is before `end`.
internal fn last_before(page: Page, end: Size, target: Target) -> Found? {
  require end <= page.elements.size

  claim if result is some(found) { page.has_item_at(found.item) and found.element <= found.item }

  for at in reverse 0..end {
    if begun_by(page, at, target) is some(element) { return Found { element, item: at } }
  }

  none
}

// Returns the innermost target whose first item is at this place.
fn begun_by(page: Page, at: Size, target: Target) -> Size? {
  require at < page.elements.size

  claim if result is some(element) { page.has_item_at(at) and element <= at }

  if not page.is_item(at) { return none }
  earlier_item = page.item_before(at) else -1
  var next: Size? = at
  while next is some(place) and place > earlier_item {
    decreases (next else -1) + 1
    invariant (next else -1) <= at

    if target.matches(page.elements[place]) { return place }
    next = page.branches[place].parent
  }

  none
}
