// Moves a control that's inside another to just after it, so that the rest of the package never
// meets one. A container or a landmark that holds it goes with it.
part of page

type Standing =
  | free           // It stays where it is, under its parent.
  | part_of(Size)  // It's inside this control, and stays there.
  | inner(Size)    // It's inside this control, and is read after it.

// The page has each element of a list once, as hidden and as disabled as it was there. Only one
// that's inside a control has a new parent, and only one that can't be an item is ahead of its
// turn.
internal spec fn Page.is_made_from(self, listed: [Element]) -> Bool {
  @elements.size == listed.size and every at, element in listed {
    @places.get(element.id) is some(place)
      and element
        == Element { ..@elements[place], parent: element.parent, is_disabled: element.is_disabled }
      and is_within_hidden(@elements, place) == is_within_hidden(listed, at)
      and is_within_disabled(@elements, place) == is_within_disabled(listed, at)
      and (@elements[place].parent == element.parent or is_inside_control(listed, at))
      and every earlier in 0..at {
        @places.get(listed[earlier].id) is some(other)
          and (other < place or (other > place and not @is_reachable(place)))
      }
  }
}

// Each of the list's exposed controls is an item, unless it's inside a graphic.
internal spec fn Page.has_controls_of(self, listed: [Element]) -> Bool {
  every at, element in listed {
    if is_open_control(listed, at) {
      @places.get(element.id) is some(place) and @has_item_at(place)
    }
  }
}

spec fn is_open_control(elements: [Element], at: Int) -> Bool {
  0 <= at < elements.size
    and elements[at].role.is_control()
    and not is_within_hidden(elements, at)
    and not is_inside_graphic(elements, at)
}

spec fn is_inside_graphic(elements: [Element], at: Int) -> Bool {
  decreases max(at, 0)

  0 <= at < elements.size and any above in 0..at {
    elements[at].parent == elements[above].id
      and (elements[above].role is :image | :separator | :progress_bar
        or is_inside_graphic(elements, above))
  }
}

spec fn is_inside_control(elements: [Element], at: Int) -> Bool {
  decreases max(at, 0)

  0 <= at < elements.size and any above in 0..at {
    elements[at].parent == elements[above].id
      and (elements[above].role.is_control() or is_inside_control(elements, above))
  }
}

// Makes each inner element a sibling of its outer control, and lists that control's parts first.
fn move_out_inner_controls(take page: Page) -> Page fails TreeError {
  proved require reach_outermost_controls(page.readings, page.elements)

  claim if succeeds { result.is_made_from((old page).elements) }
  claim if succeeds { result.has_controls_of((old page).elements) }

  standings = find_standings(page)
  outer_sizes = sizes_of_outer_controls(page, standings)
  if outer_sizes.is_empty() {
    proof moving_nothing(page, standings)
    return page
  }

  parents = find_parents(page, standings)
  order = find_order(standings)
  moved = Page.as_listed(order.map(at => with_parent(page, at, parents[at])), outer_sizes)
  proof moving_out(page, standings, parents, order, moved)
  moved
}

fn find_standings(page: Page) -> List<Standing> {
  claim result.size == page.elements.size and stand_in(result, page)

  var has_control = find_controls(page), standings = List<Standing>()
  spec found = has_control
  for at, element in page.elements {
    invariant standings.size == at and stand_in(standings, page)
    invariant has_control.size == page.elements.size and are_exposed(has_control, page)
    invariant every other, was_found in found {
      if was_found and not is_inside_graphic(page.elements, other) { has_control[other] }
    }

    parent = page.branches[at].parent else {
      standings.push(:free)
      continue
    }

    // A graphic keeps all that's inside it, however deep.
    if not has_control[parent] { has_control[at] = false }
    is_inner = has_control[at] and (element.role.is_control() or element.role.is_container())
    standings.push(match control_around(page, standings, parent) {
      some(outer) => if is_inner { :inner(outer) } else { :part_of(outer) }
      none => :free
    })
  }

  standings
}

// Says of each element whether it is or holds an exposed control, without looking inside graphics.
fn find_controls(page: Page) -> List<Bool> {
  claim result.size == page.elements.size
    and are_exposed(result, page)
    and mark_controls(result, page, 0)

  var has_control = List.filled(page.elements.size, false)
  for at, element in reverse page.elements {
    invariant has_control.size == page.elements.size and mark_controls(has_control, page, at)

    branch = page.branches[at]
    has_control[at] = (has_control[at] or element.role.is_control())
      and not branch.is_hidden
      and element.role.kind is not :graphic | :gauge
    if has_control[at] and branch.parent is some(parent) { has_control[parent] = true }
  }

  has_control
}

// Returns the control that an element is a part of, or else itself if it's one.
fn control_around(page: Page, standings: [Standing], at: Size) -> Size? {
  require at < standings.size <= page.elements.size

  if standings[at] is :part_of(outer) { return outer }
  if page.elements[at].role.is_control() { at } else { none }
}

// Counts the elements that each outer control was given with, including itself.
fn sizes_of_outer_controls(page: Page, standings: [Standing]) -> Map<Id, Size> {
  proved require stand_in(standings, page)

  claim if result.is_empty() {
    every standing in standings { standing is not :inner(_) }
  }

  var sizes = Map<Id, Size>()
  for standing in standings {
    if standing is :inner(outer) {
      sizes[page.elements[outer].id] = page.branches[outer].end - outer
    }
  }

  sizes
}

fn find_parents(page: Page, standings: [Standing]) -> List<Size?> {
  proved require stand_in(standings, page)

  claim result.size == standings.size and are_parents(result, standings, page)

  var parents = List<Size?>()
  for at, standing in standings {
    invariant parents.size == at and are_parents(parents, standings, page)

    parents.push(if standing is :inner(outer) { parents[outer] } else { page.branches[at].parent })
  }

  parents
}

// The sort is stable, so a control comes before its parts, and they keep their order.
fn find_order(standings: [Standing]) -> List<Size> {
  proved require every at, standing in standings {
    if standing is :part_of(outer) { outer < at }
  }

  claim is_order(result, standings)

  var order = List<Size>.filled_by(standings.size, at => at)
  order.sort_by_int(at => if standings[at] is :part_of(outer) { outer } else { at })
  order
}

// The element stays disabled, even if it's no longer inside what disabled it.
fn with_parent(page: Page, at: Size, parent: Size?) -> Element {
  require at < page.elements.size and (parent else 0) < page.elements.size

  Element {
    ..page.elements[at],
    parent: if parent is some(place) { page.elements[place].id } else { none },
    is_disabled: page.branches[at].is_disabled,
  }
}
