// Decides where the cursor belongs after a page has changed.
import ./page { Page }

// Returns the item of `after` that best stands for an item of `before`, or none if it has no items.
internal fn relocate(before: Page, item: Size, after: Page) -> Size? {
  require item < before.elements.size

  claim if result is some(found) { after.has_item_at(found) }
  claim if result is none {
    every at in 0..after.elements.size { not after.is_item(at) }
  }

  claim if before.has_item_at(item) {
    every at, element in after.elements {
      if element.id == before.elements[item].id and after.is_item(at) { result == at }
    }
  }

  if surviving(before, item, after) is some(same) and after.item_for(same) is some(found) {
    return found
  }

  // A cell that has been emptied, for example, is now an item itself.
  var inner = item
  while before.branches[inner].parent is some(outer) {
    if surviving(before, outer, after) is some(same) and after.whole_item(same) is some(found) {
      return found
    }

    inner = outer
  }

  after.item_from(gap_left_by(before, item, after)) else after.item_before(after.elements.size)
}

// Returns the place just past the nearest earlier element that's still there. Looking back and not
// ahead means that whatever has replaced the item, such as results for a spinner, isn't skipped.
fn gap_left_by(before: Page, item: Size, after: Page) -> Size {
  require item < before.elements.size

  for earlier in reverse 0..item {
    if surviving(before, earlier, after) is some(same) { return same + 1 }
  }

  0
}

// Returns an element's new place, if it was exposed and still is.
internal fn surviving(before: Page, at: Size, after: Page) -> Size? {
  require at < before.elements.size

  same = try after.place_of(before.elements[at].id)
  if before.branches[at].is_hidden or after.branches[same].is_hidden { none } else { same }
}
