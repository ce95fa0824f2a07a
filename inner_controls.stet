// Moves a control that's inside another to just after it, so that the rest of the package never
// meets one. A container or a landmark that holds it goes with it.
part of page

type Standing =
  | free           // It stays where it is, under its parent.
  | part_of(Size)  // It's inside this control, and stays there.
  | inner(Size)    // It's inside this control, and is read after it.

fn find_standings(elements: [Element], branches: [Branch]) -> List<Standing> {
  proved require branches.size == elements.size and describe(branches, elements)

  var has_control = find_controls(elements, branches), standings = List<Standing>()
  for at, element in elements {
    parent = branches[at].parent else {
      standings.push(:free)
      continue
    }

    // A graphic keeps all that's inside it, however deep.
    if not has_control[parent] { has_control[at] = false }
    can_move = element.role.is_control() or element.role.is_container()
    standings.push(match control_around(elements, standings, parent) {
      some(outer) => if can_move and has_control[at] { :inner(outer) } else { :part_of(outer) }
      none => :free
    })
  }

  standings
}

// Says of each element whether it is or holds an exposed control, without looking inside graphics.
fn find_controls(elements: [Element], branches: [Branch]) -> List<Bool> {
  proved require branches.size == elements.size and describe(branches, elements)

  var has_control = List.filled(elements.size, false)
  for at, element in reverse elements {
    has_control[at] = (has_control[at] or element.role.is_control())
      and not branches[at].is_hidden
      and element.role.kind is not :graphic | :gauge
    if has_control[at] and branches[at].parent is some(parent) { has_control[parent] = true }
  }

  has_control
}

// Returns the control that an element is a part of, or else itself if it's one.
fn control_around(elements: [Element], standings: [Standing], at: Size) -> Size? {
  require at < standings.size <= elements.size

  if standings[at] is :part_of(outer) { return outer }
  if elements[at].role.is_control() { at } else { none }
}

// Counts the elements that each outer control was given with, including itself.
fn sizes_of_outer_controls(
  elements: [Element],
  branches: [Branch],
  standings: [Standing],
) -> Map<Id, Size> {
  var sizes = Map<Id, Size>()
  for standing in standings {
    if standing is :inner(outer) { sizes[elements[outer].id] = branches[outer].end - outer }
  }

  sizes
}

// Makes each inner element a sibling of its outer control, and lists that control's parts first.
fn move_out(
  take elements: List<Element>,
  branches: [Branch],
  standings: [Standing],
) -> List<Element> {
  for at, standing in standings {
    if standing is :inner(outer) {
      elements[at].parent = elements[outer].parent
      elements[at].is_disabled = branches[at].is_disabled
    }
  }

  var order = List.filled_by(elements.size, at => at)
  order.sort_by_int(at => if standings[at] is :part_of(outer) { outer } else { at })
  order.map(at => elements[at])
}
