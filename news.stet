// Decides which items are news after an update.
import ./element { Id }
import ./marks { MarkedPage }
import ./speech { Phrase }

// Which region an item is in, and what `:repeat` says of it.
internal data Sound { region: Id?, phrases: List<Phrase> }

// How each of a page's busy items sounded before it became busy. One that arrived busy is left out.
internal type HeldSounds = Map<Id, Sound>

internal data Change {
  before: MarkedPage,
  held: read HeldSounds,  // These are for the items that were busy before.
  after: MarkedPage,
  cursor: Size?,  // The item that the cursor is on afterward.
}

fn sound_of(marked: MarkedPage, item: Size) -> Sound {
  require item < marked.page.elements.size

  Sound {
    region: marked.marks[item].region.map(region => marked.page.elements[region].id),
    phrases: speech.describe_item(marked.page, item),
  }
}

// Returns what an item is compared with, or none if it has just arrived, or arrived busy.
fn Change.earlier_sound(self, id: Id) -> Sound? {
  was = try @before.page.place_of(id)
  if not @before.page.is_item(was) { return none }
  if @before.marks[was].is_busy { try @held.get(id) } else { sound_of(@before, was) }
}

// What a new region starts with, such as a chat's history, isn't news.
fn Change.appears_silently(self, region: Size) -> Bool {
  require region < @after.page.elements.size

  marks = @after.marks[region]
  marks.live != :urgent
    and not marks.is_atomic
    and not @before.has_region(@after.page.elements[region].id)
}

fn Change.is_news(self, at: Size) -> Bool {
  require at < @after.page.elements.size

  region = @after.marks[at].region else return false
  @after.is_settled_item(at)
    and @cursor != at
    and @after.marks[region].live != :off
    and not @appears_silently(region)
    and @earlier_sound(@after.page.elements[at].id) != sound_of(@after, at)
}

// Returns the items to announce, in reading order, by the place of their region.
internal fn Change.items_by_region(self) -> Map<Size, List<Size>> {
  claim every _, items in result {
    every item in items { @after.page.has_item_at(item) }
  }

  var news = Set<Size>(), with_news = Set<Size>()
  for at, marks in @after.marks {
    invariant every item in news { @after.page.has_item_at(item) }

    if marks.region is some(region) and @is_news(at) {
      news.add(at)
      with_news.add(region)
    }
  }

  var found = Map<Size, List<Size>>()
  for at, marks in @after.marks {
    region = marks.region else continue
    is_read_in_full = @after.marks[region].is_atomic and with_news.has(region)
    if news.has(at) or (is_read_in_full and @after.is_settled_item(at)) {
      found.get_or_insert(region, []).push(at)
    }
  }

  found
}

// Returns the sounds that the next update needs.
internal fn Change.sounds_to_hold(self) -> HeldSounds {
  var held = Map<Id, Sound>()
  for at, marks in @after.marks {
    if not marks.is_busy or not @after.page.is_item(at) { continue }
    id = @after.page.elements[at].id
    var sound = @earlier_sound(id) else continue
    if marks.region is some(region) and @appears_silently(region) {
      sound.region = @after.page.elements[region].id
    }

    held[id] = sound
  }

  held
}
