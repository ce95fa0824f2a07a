// Why moving inner controls out makes each an item, and loses, hides, shows or enables no element.
part of page

spec fn are_exposed(marks: [Bool], page: Page) -> Bool {
  marks.size <= page.branches.size
    and every at, is_marked in marks { not (is_marked and page.branches[at].is_hidden) }
}

// From `start` on, each exposed control is marked, and so is what's around it, up to a graphic.
spec fn mark_controls(marks: [Bool], page: Page, start: Int) -> Bool {
  marks.size == page.elements.size and every at, branch in page.branches {
    if at >= start and not branch.is_hidden {
      (marks[at] or not page.elements[at].role.is_control())
        and if marks[at] and branch.parent is some(parent) {
          marks[parent] or page.elements[parent].role.kind is :graphic | :gauge
        }
    }
  }
}

// It isn't a part of a control, or inside a graphic.
spec fn stands_alone(standings: [Standing], page: Page, at: Size) -> Bool {
  at < standings.size
    and standings[at] is not :part_of(_)
    and not is_inside_graphic(page.elements, at)
}

// What hides or disables one element does the same to the other.
spec fn passes_on(page: Page, outer: Size, at: Size) -> Bool {
  outer < at < page.branches.size
    and (page.branches[at].is_hidden or not page.branches[outer].is_hidden)
    and (page.branches[at].is_disabled or not page.branches[outer].is_disabled)
}

spec fn stand_in(standings: [Standing], page: Page) -> Bool {
  standings.size <= page.elements.size and every at, standing in standings {
    (standing is not :free)
        == (page.branches[at].parent is some(parent)
          and (standings[parent] is :part_of(_) or page.elements[parent].role.is_control()))
      and (if standing is :part_of(outer) | :inner(outer) {
        passes_on(page, outer, at)
          and is_inside_control(page.elements, at)
          and (is_inside_graphic(page.elements, at)
            or (page.branches[at].is_hidden or stands_alone(standings, page, outer)))
      })
      and (if standing is :inner(_) { not page.branches[at].is_hidden })
      and if is_open_control(page.elements, at) { stands_alone(standings, page, at) }
  }
}

spec fn are_parents(parents: [Size?], standings: [Standing], page: Page) -> Bool {
  parents.size <= standings.size <= page.elements.size and every at, parent in parents {
    (standings[at] is :inner(_) or parent == page.branches[at].parent)
      and if parent is some(outer) {
        passes_on(page, outer, at)
          and if stands_alone(standings, page, at) {
            stands_alone(standings, page, outer)
              and page.elements[outer].role.kind is not :button | :field | :graphic | :gauge
          }
      }
  }
}

spec fn is_order(order: [Size], standings: [Standing]) -> Bool {
  order.size == standings.size
    and (every at in order { at < standings.size })
    and (every at in 0..standings.size {
      any place in 0..order.size { order[place] == at }
    })
    and every later in 0..order.size {
      every place in 0..later {
        order[place] <= order[later] or standings[order[place]] is :part_of(_)
      }
    }
}

spec fn is_moved(
  page: Page,
  standings: [Standing],
  parents: [Size?],
  order: [Size],
  moved: Page,
) -> Bool {
  page.elements.size == standings.size == parents.size == moved.elements.size
    and stand_in(standings, page)
    and are_parents(parents, standings, page)
    and is_order(order, standings)
    and every place, at in order { moved.elements[place] == with_parent(page, at, parents[at]) }
}

proof fn moving_out(
  page: Page,
  standings: [Standing],
  parents: [Size?],
  order: [Size],
  moved: Page,
) {
  require is_moved(page, standings, parents, order, moved)

  require reach_outermost_controls(moved.readings, moved.elements)

  claim moved.is_made_from(page.elements) and moved.has_controls_of(page.elements)

  prove every place, at in order {
    moved.branches[place].is_hidden == page.branches[at].is_hidden
      and moved.branches[place].is_disabled == page.branches[at].is_disabled
      and (standings[at] is not :part_of(_) or not moved.is_reachable(place))
      and if stands_alone(standings, page, at) { is_outermost(moved.elements, place) }
  } by {
    moving_one(page, standings, parents, order, moved, place)
  }
}

proof fn moving_one(
  page: Page,
  standings: [Standing],
  parents: [Size?],
  order: [Size],
  moved: Page,
  place: Size,
) {
  require is_moved(page, standings, parents, order, moved) and place < order.size
  decreases place

  claim moved.branches[place].is_hidden == page.branches[order[place]].is_hidden
  claim moved.branches[place].is_disabled == page.branches[order[place]].is_disabled
  claim standings[order[place]] is not :part_of(_) or not moved.is_reachable(place)
  claim if stands_alone(standings, page, order[place]) { is_outermost(moved.elements, place) }

  inheriting(page, order[place])
  inheriting(moved, place)
  if moved.branches[place].parent is some(parent) {
    prove parents[order[place]] == order[parent]
    moving_one(page, standings, parents, order, moved, parent)
  }
}

proof fn moving_nothing(page: Page, standings: [Standing]) {
  require standings.size == page.elements.size and stand_in(standings, page)
  require every standing in standings { standing is not :inner(_) }
  require reach_outermost_controls(page.readings, page.elements)

  claim page.has_controls_of(page.elements)

  prove every at in 0..standings.size {
    if standings[at] is :free { not is_inside_control(page.elements, at) }
  } by {
    staying_free(page, standings, at)
  }
}

proof fn staying_free(page: Page, standings: [Standing], at: Size) {
  require at < standings.size and stand_in(standings, page)
  require every standing in standings { standing is not :inner(_) }
  decreases at

  claim if standings[at] is :free { not is_inside_control(page.elements, at) }

  if page.branches[at].parent is some(parent) { staying_free(page, standings, parent) }
}

proof fn inheriting(page: Page, at: Size) {
  require at < page.elements.size

  spec (element, branch) = (page.elements[at], page.branches[at])
  claim if branch.parent is some(parent) {
    branch.is_hidden == (element.is_hidden or page.branches[parent].is_hidden)
      and branch.is_disabled == (element.is_disabled or page.branches[parent].is_disabled)
  } else {
    branch.is_hidden == element.is_hidden and branch.is_disabled == element.is_disabled
  }
}
