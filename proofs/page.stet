// The longer steps in page.stet's proofs.
part of page

spec fn is_worth_reading(element: Element) -> Bool {
  has_words(element.text) or element.role.kind is not :plain | :container | :landmark
}

spec fn are_borne_out(contents: [Contents], branches: [Branch], elements: [Element]) -> Bool {
  contents.size == branches.size == elements.size and every at, found in contents {
    (found.has_item or not found.has_stop)
      and if found.has_item {
        any inner, element in elements {
          at < inner < branches[at].end
            and not branches[inner].is_hidden
            and is_worth_reading(element)
        }
      }
  }
}

spec fn pass_over_nothing(readings: [Reading], contents: [Contents], elements: [Element]) -> Bool {
  readings.size <= contents.size == elements.size and every at, reading in readings {
    if reading is :contents and is_worth_reading(elements[at]) { contents[at].has_item }
  }
}

// An element that's said to hold an item does hold one.
proof fn finding_an_item(
  readings: [Reading],
  contents: [Contents],
  branches: [Branch],
  elements: [Element],
  at: Int,
) {
  require 0 <= at < readings.size and readings.size == branches.size == elements.size
  require describe(branches, elements) and nest(branches) and suit(readings, branches)
  require are_borne_out(contents, branches, elements)
  require pass_over_nothing(readings, contents, elements)
  require readings[at] is :contents and contents[at].has_item
  decreases readings.size - at

  claim has_item_in(readings, at, branches[at].end)

  prove every inner in (at + 1)..branches[at].end {
    if readings[inner] is :contents and contents[inner].has_item {
      has_item_in(readings, at, branches[at].end)
    }
  } by {
    finding_an_item(readings, contents, branches, elements, inner)
  }
}

spec fn is_outermost(elements: [Element], at: Int) -> Bool {
  not is_inside_control(elements, at) and not is_inside_graphic(elements, at)
}

spec fn reach_outermost_controls(readings: [Reading], elements: [Element]) -> Bool {
  every at, reading in readings {
    if is_open_control(elements, at) and is_outermost(elements, at) { reading is :whole }
  }
}

spec fn leads_to_stop(element: Element, contents: Contents) -> Bool {
  element.role.is_control() or (contents.has_stop and element.role.kind is not :graphic | :gauge)
}

// From `start` on, each exposed control has been counted as a stop in what's around it.
spec fn miss_no_control(
  contents: [Contents],
  branches: [Branch],
  elements: [Element],
  start: Int,
) -> Bool {
  contents.size == branches.size == elements.size and every at, branch in branches {
    if at >= start
        and not branch.is_hidden
        and branch.parent is some(parent)
        and leads_to_stop(elements[at], contents[at]) {
      parent < at and contents[parent].has_stop
    }
  }
}

// A heading, a link or a cell around a control isn't read whole, so it doesn't swallow the control.
proof fn reaching_a_control(
  readings: [Reading],
  contents: [Contents],
  branches: [Branch],
  elements: [Element],
  at: Int,
) {
  require 0 <= at < readings.size and readings.size == branches.size == elements.size
  require describe(branches, elements) and nest(branches) and suit(readings, branches)
  require are_borne_out(contents, branches, elements)
    and miss_no_control(contents, branches, elements, 0)
  require every done, reading in readings {
    if reading is :whole { is_read_whole(elements[done], contents[done]) }
  }

  require is_outermost(elements, at) and leads_to_stop(elements[at], contents[at])
  decreases at

  claim readings[at] is not :part_of(_)

  if not branches[at].is_hidden and branches[at].parent is some(parent) {
    reaching_a_control(readings, contents, branches, elements, parent)
  }
}

proof fn links_are_nearest(page: Page, at: Size) {
  require at < page.elements.size
  decreases at

  claim if page.branches[at].link is some(link) {
    page.holds(link, at) and page.elements[link].role is :link
  }

  claim every outer in 0..=at {
    if page.holds(outer, at) and page.elements[outer].role is :link {
      outer <= (page.branches[at].link else -1)
    }
  }

  if page.branches[at].parent is some(parent) { links_are_nearest(page, parent) }
}
