// Decides which items are news after an update.
part news_promises

import ./element { Id }
import ./marks { MarkedPage }
import ./names
import ./page { Page, is_within_hidden }
import ./speech { Phrase }

// Which region an item is in, and what `:repeat` says of it.
internal data Sound { region: Id?, phrases: List<Phrase> }

// How each of a page's busy items sounded before it became busy. One that arrived busy is left out.
internal type HeldSounds = Map<Id, Sound>

internal data Change {
  before: MarkedPage,
  held: read HeldSounds,  // These are for the items that were busy before.
  after: MarkedPage,
  cursor: Size?,  // The item that the cursor is on afterward.
}

// Returns none for an element that isn't an item.
fn sound_of(marked: MarkedPage, at: Size) -> Sound? {
  require at < marked.page.elements.size

  claim if result is some(sound) {
    sounds_like(marked, at, sound)
  } else {
    not marked.page.has_item_at(at)
  }

  if not marked.page.is_item(at) { return none }
  Sound {
    region: marked.marks[at].region.map(region => marked.page.elements[region].id),
    phrases: speech.describe_item(marked.page, at).phrases,
  }
}

// Returns what an item is compared with, or none if it has just arrived, or arrived busy.
fn Change.earlier_sound(self, id: Id) -> Sound? {
  claim @was_known_by(id, result)

  was = try @before.page.place_of(id)
  if not @before.page.is_item(was) { return none }
  if @before.marks[was].is_busy { try @held.get(id) } else { sound_of(@before, was) }
}

// What a new region starts with, such as a chat's history, isn't news.
fn Change.appears_silently(self, region: Size) -> Bool {
  require region < @after.page.elements.size

  claim result == not @may_have_news(region)

  marks = @after.marks[region]
  marks.live != :urgent and not marks.is_atomic and not @after.stays_live(@before, region)
}

// Returns true for a cell that has no words, and has its live mark only from a part. That's what a
// cell becomes when a live text that's alone in it is emptied, and "blank" would be no news.
fn is_blank_cell_with_live_part(marked: MarkedPage, at: Size) -> Bool {
  require at < marked.page.elements.size

  marked.page.elements[at].live is none
    and marked.marks[at].live is not none
    and is_blank_cell(marked.page, at)
}

fn is_blank_cell(page: Page, at: Size) -> Bool {
  require at < page.elements.size

  claim result
    == (page.elements[at].role is :cell | :column_header | :row_header
      and names.name(page, at).text == "")

  page.elements[at].role.kind is :cell and names.name(page, at).text.is_empty()
}

fn Change.is_news(self, at: Size) -> Bool {
  require at < @after.page.elements.size

  claim result == (@after.marks[at].region is some(region) and @is_news_in(region, at))

  region = @after.marks[at].region else return false
  @after.is_settled_item(at)
    and @cursor != at
    and @after.marks[region].live != :off
    and not @appears_silently(region)
    and not is_blank_cell_with_live_part(@after, at)
    and @earlier_sound(@after.page.elements[at].id) != sound_of(@after, at)
}

// Returns the items to announce, in reading order, by the place of their region.
internal fn Change.items_by_region(self) -> Map<Size, List<Size>> {
  claim every region: Size { result.has(region) == @has_news(region) }
  claim every region, items in result { @are_given(items, region, @after.marks.size) }

  var news = Set<Size>(), with_news = Set<Size>()
  for at, marks in @after.marks {
    invariant every item, found in @after.marks {
      news.has(item) == (item < at and found.region is some(region) and @is_news_in(region, item))
    }

    invariant every region: Size {
      with_news.has(region) == any item in 0..at { @is_news_in(region, item) }
    }

    if marks.region is some(region) and @is_news(at) {
      news.add(at)
      with_news.add(region)
    }
  }

  var found = Map<Size, List<Size>>()
  for at, marks in @after.marks {
    invariant every place: Size {
      found.has(place) == any item in 0..at { @gives(place, item) }
    }

    invariant every place, items in found { @are_given(items, place, at) }

    region = marks.region else continue
    is_read_in_full = @after.marks[region].is_atomic and with_news.has(region)
    is_given = news.has(at) or (is_read_in_full and @after.is_settled_item(at))
    prove every place: Size { @gives(place, at) == (is_given and place == region) }
    if is_given { found.get_or_insert(region, []).push(at) }
  }

  found
}

// Returns the sounds that the next update needs.
internal fn Change.sounds_to_hold(self) -> HeldSounds {
  claim @leaves_held(result)

  var held = Map<Id, Sound>()
  for at, marks in @after.marks {
    invariant every place, element in @after.page.elements {
      if place < at { @carries_over(held, place) } else { not held.has(element.id) }
    }

    if not marks.is_busy or not @after.page.is_item(at) { continue }
    id = @after.page.elements[at].id
    var sound = @earlier_sound(id) else continue
    if marks.region is some(region) and @appears_silently(region) {
      sound.region = @after.page.elements[region].id
    }

    held[id] = sound
  }

  held
}
