// Decides where the cursor belongs after a page has changed.
import ./page { Page, is_within_hidden }

// These say which item stands for one of an earlier page, as NOTES.md does.
internal spec fn stands_for(before: Page, item: Int, after: Page, found: Int) -> Bool {
  if any same in 0..after.elements.size { reads_survivor(before, item, after, same) } {
    return reads_survivor(before, item, after, found)
  }

  if any outer in 0..item { is_absorbed(before, item, outer, after) } {
    return any outer in 0..item {
      is_absorbed(before, item, outer, after)
        and new_place(before, outer, after) is some(same)
        and after.is_part_of(same, found)
        and every inner in (outer + 1)..item { not is_absorbed(before, item, inner, after) }
    }
  }

  // Nothing that has come in the item's place is skipped.
  gap = past_last_survivor(before, item, after)
  after.has_item_at(found)
    and if found >= gap {
      after.has_no_item_in(gap, found)
    } else {
      after.has_no_item_in(found + 1, after.elements.size)
    }
}

internal spec fn new_place(before: Page, at: Int, after: Page) -> Size? {
  if not 0 <= at < before.elements.size or is_within_hidden(before.elements, at) { return none }
  same = try after.place_of(before.elements[at].id)
  if is_within_hidden(after.elements, same) { none } else { same }
}

spec fn reads_survivor(before: Page, item: Int, after: Page, found: Int) -> Bool {
  new_place(before, item, after) is some(same) and after.is_read_by(same, found)
}

// An element around the item, which may be an outer control, is still there. It's now read whole,
// or as part of another, and no other item is left inside that.
spec fn is_absorbed(before: Page, item: Int, outer: Int, after: Page) -> Bool {
  new_place(before, outer, after) is some(same)
    and outer <= item < before.end_as_given(outer)
    and after.whole_item(same) is some(whole)
    and after.end_as_given(whole) <= after.branches[whole].end
}

spec fn past_last_survivor(before: Page, end: Int, after: Page) -> Int {
  decreases max(end, 0)

  if end <= 0 { return 0 }
  if new_place(before, end - 1, after) is some(same) { return same + 1 }
  past_last_survivor(before, end - 1, after)
}

// Returns the item of `after` that best stands for an item of `before`, or none if it has no items.
internal fn relocate(before: Page, item: Size, after: Page) -> Size? {
  require item < before.elements.size

  claim if result is some(found) {
    after.has_item_at(found) and stands_for(before, item, after, found)
  }

  claim if result is none {
    every at in 0..after.elements.size { not after.is_item(at) }
  }

  claim if before.has_item_at(item) {
    every at, element in after.elements {
      if element.id == before.elements[item].id and after.is_item(at) { result == at }
    }
  }

  if surviving(before, item, after) is some(same) and after.item_for(same) is some(found) {
    return found
  }

  // A cell that has been emptied, or a menu item whose submenu has closed, is all that's left.
  for outer in reverse 0..item {
    if before.end_as_given(outer) <= item { continue }
    same = surviving(before, outer, after) else continue
    found = after.whole_item(same) else continue
    has_inner_items = after.end_as_given(found) > after.branches[found].end
    if not has_inner_items { return found }
  }

  after.item_from(gap_left_by(before, item, after)) else after.item_before(after.elements.size)
}

// Returns the place just past the nearest earlier element that's still there. Looking back and not
// ahead means that whatever has replaced the item, such as results for a spinner, isn't skipped.
fn gap_left_by(before: Page, item: Size, after: Page) -> Size {
  require item < before.elements.size

  claim result == past_last_survivor(before, item, after)

  for earlier in reverse 0..item {
    if surviving(before, earlier, after) is some(same) { return same + 1 }
  }

  0
}

// Returns an element's new place, if it was exposed and still is.
internal fn surviving(before: Page, at: Size, after: Page) -> Size? {
  require at < before.elements.size

  claim result == new_place(before, at, after)

  same = try after.place_of(before.elements[at].id)
  if before.branches[at].is_hidden or after.branches[same].is_hidden { none } else { same }
}
