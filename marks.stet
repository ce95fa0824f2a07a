// Works out each item's live region, and whether it's busy, from the marks on a page's elements.
import ./element { Id, Live }
import ./page { Page, is_within_hidden }

// The marks that count for an element.
internal data Marks {
  live: Live?,
  is_atomic: Bool,
  region: Size?,  // The nearest live element that it is, or is inside.
  is_busy: Bool,  // It's busy, or inside something that is.
}

internal type MarkedPage { internal readonly page: read Page, internal readonly marks: List<Marks> }
  claim @marks.size == @page.elements.size
  claim have_own_marks(@marks, @page) and have_regions(@marks, @page) and are_busy(@marks, @page)

// The marks on `inner` count as the element's own.
spec fn bears(page: Page, at: Int, inner: Int) -> Bool {
  (inner == at and not is_within_hidden(page.elements, at)) or page.is_part_of(inner, at)
}

spec fn is_marked_busy(page: Page, at: Int) -> Bool {
  any inner, element in page.elements { bears(page, at, inner) and element.is_busy }
}

spec fn has_no_live_mark_before(page: Page, at: Int, end: Int) -> Bool {
  every inner, element in page.elements {
    if inner < end and bears(page, at, inner) { element.live is none }
  }
}

// Of the marks before `end`, the first live one wins.
spec fn is_first_live_mark(live: Live?, page: Page, at: Int, end: Int) -> Bool {
  if live is none { return has_no_live_mark_before(page, at, end) }
  any inner, element in page.elements {
    bears(page, at, inner) and element.live == live and has_no_live_mark_before(page, at, inner)
  }
}

spec fn Marks.are_own(self, page: Page, at: Int) -> Bool {
  is_first_live_mark(@live, page, at, page.elements.size)
    and @is_atomic
      == any inner, element in page.elements { bears(page, at, inner) and element.is_atomic }
}

spec fn have_own_marks(marks: [Marks], page: Page) -> Bool {
  every at, found in marks { found.are_own(page, at) }
}

spec fn have_regions(marks: [Marks], page: Page) -> Bool {
  every at, found in marks {
    (if found.region is some(region) { page.holds(region, at) and marks[region].live is not none })
      and every outer in 0..=at {
        if page.holds(outer, at) and marks[outer].live is not none {
          outer <= (found.region else -1)
        }
      }
  }
}

spec fn are_busy(marks: [Marks], page: Page) -> Bool {
  every at, found in marks {
    found.is_busy == any outer in 0..=at { page.holds(outer, at) and is_marked_busy(page, outer) }
  }
}

internal fn MarkedPage.new(page: Page) -> MarkedPage {
  claim identical(result.page, page)

  var marks = List<Marks>()
  for at, branch in page.branches {
    invariant marks.size == at and have_own_marks(marks, page)

    above = if branch.parent is some(parent) { some(marks[parent]) } else { none }
    own = own_marks(page, at)
    marks.push(Marks {
      ..own,
      region: own.region else above?.region,
      is_busy: own.is_busy or (above?.is_busy else false),
    })
  }

  MarkedPage { page, marks }
}

// An item's own marks include those of its exposed parts. A hidden element has none.
fn own_marks(page: Page, at: Size) -> Marks {
  require at < page.elements.size

  claim result.are_own(page, at) and result.is_busy == is_marked_busy(page, at)
  claim result.region == if result.live is none { none } else { some(at) }

  var live: Live? = none, is_atomic = false, is_busy = false
  for inner in at..end_of_parts(page, at) {
    invariant is_first_live_mark(live, page, at, inner)
    invariant is_atomic
      == any done in at..inner { bears(page, at, done) and page.elements[done].is_atomic }
    invariant is_busy
      == any done in at..inner { bears(page, at, done) and page.elements[done].is_busy }

    if page.branches[inner].is_hidden { continue }
    element = page.elements[inner]
    live = live else element.live
    is_atomic = is_atomic or element.is_atomic
    is_busy = is_busy or element.is_busy
  }

  Marks { live, is_atomic, region: if live is none { none } else { at }, is_busy }
}

// Returns the place just past an element, and any parts that it has.
fn end_of_parts(page: Page, at: Size) -> Size {
  require at < page.elements.size

  if page.readings[at] is :whole { page.branches[at].end } else { at + 1 }
}

// Returns true if an element, or one of its parts, is exposed and live on both pages.
internal fn MarkedPage.stays_live(self, before: MarkedPage, at: Size) -> Bool {
  require at < @page.elements.size

  any inner in at..end_of_parts(@page, at) {
    @marks[inner].live is not none and before.has_region(@page.elements[inner].id)
  }
}

// Returns true if the page has this element, and it's both exposed and live.
fn MarkedPage.has_region(self, id: Id) -> Bool {
  at = @page.place_of(id) else return false
  @marks[at].live is not none
}

// Returns true for an item that isn't busy.
internal fn MarkedPage.is_settled_item(self, at: Size) -> Bool {
  require at < @page.elements.size

  @page.is_item(at) and not @marks[at].is_busy
}
