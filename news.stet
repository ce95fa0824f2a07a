// Decides which items are news after an update.
import ./element { Id }
import ./marks { MarkedPage }
import ./speech { Phrase }

// Which region an item is in, and what `:repeat` says of it.
data Sound { region: Id?, phrases: List<Phrase> }

// `cursor` is the item that the cursor is on afterward.
internal data Change { before: MarkedPage, after: MarkedPage, cursor: Size? }

fn sound_of(marked: MarkedPage, item: Size) -> Sound {
  require item < marked.page.elements.size

  Sound {
    region: marked.marks[item].region.map(region => marked.page.elements[region].id),
    phrases: speech.describe_item(marked.page, item),
  }
}

// Returns what an item is compared with, or none if it has just arrived.
fn Change.earlier_sound(self, id: Id) -> Sound? {
  was = try @before.page.place_of(id)
  if @before.page.is_item(was) { sound_of(@before, was) } else { none }
}

// What a new region starts with, such as a chat's history, isn't news.
fn Change.appears_silently(self, region: Size) -> Bool {
  require region < @after.page.elements.size

  marks = @after.marks[region]
  marks.live != :urgent
    and not marks.is_atomic
    and not @before.has_region(@after.page.elements[region].id)
}

fn Change.is_news(self, at: Size) -> Bool {
  require at < @after.page.elements.size

  region = @after.marks[at].region else return false
  @after.page.is_item(at)
    and @cursor != at
    and @after.marks[region].live != :off
    and not @appears_silently(region)
    and @earlier_sound(@after.page.elements[at].id) != sound_of(@after, at)
}

// Returns the items to announce, in reading order, by the place of their region.
internal fn Change.items_by_region(self) -> Map<Size, List<Size>> {
  var news = Set<Size>(), with_news = Set<Size>()
  for at, marks in @after.marks {
    if marks.region is some(region) and @is_news(at) {
      news.add(at)
      with_news.add(region)
    }
  }

  var found = Map<Size, List<Size>>()
  for at, marks in @after.marks {
    region = marks.region else continue
    is_read_in_full = @after.marks[region].is_atomic and with_news.has(region)
    if news.has(at) or (is_read_in_full and @after.page.is_item(at)) {
      found.get_or_insert(region, []).push(at)
    }
  }

  found
}
