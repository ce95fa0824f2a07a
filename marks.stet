// Works out each item's live region, and whether it's busy, from the marks on a page's elements.
import ./element { Id, Live }
import ./page { Page }

// The marks that count for an element.
internal data Marks {
  live: Live?,
  is_atomic: Bool,
  region: Size?,  // The nearest live element that it is, or is inside.
  is_busy: Bool,  // It's busy, or inside something that is.
}

internal type MarkedPage { internal readonly page: read Page, internal readonly marks: List<Marks> }

internal fn MarkedPage.new(page: Page) -> MarkedPage {
  var marks = List<Marks>()
  for at, branch in page.branches {
    above = if branch.parent is some(parent) { some(marks[parent]) } else { none }
    own = own_marks(page, at)
    marks.push(Marks {
      ..own,
      region: own.region else above?.region,
      is_busy: own.is_busy or (above?.is_busy else false),
    })
  }

  MarkedPage { page, marks }
}

// An item's own marks include those of its exposed parts. A hidden element has none.
fn own_marks(page: Page, at: Size) -> Marks {
  require at < page.elements.size

  end = if page.readings[at] is :whole { page.branches[at].end } else { at + 1 }
  var live: Live? = none, is_atomic = false, is_busy = false
  for inner in at..end {
    if page.branches[inner].is_hidden { continue }
    element = page.elements[inner]
    live = live else element.live
    is_atomic = is_atomic or element.is_atomic
    is_busy = is_busy or element.is_busy
  }

  Marks { live, is_atomic, region: if live is none { none } else { at }, is_busy }
}

// Returns true if the page has this element, and it's both exposed and live.
internal fn MarkedPage.has_region(self, id: Id) -> Bool {
  at = @page.place_of(id) else return false
  @marks[at].live is not none
}

// Returns true for an item that isn't busy.
internal fn MarkedPage.is_settled_item(self, at: Size) -> Bool {
  require at < @page.elements.size

  @page.is_item(at) and not @marks[at].is_busy
}
