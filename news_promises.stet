// Which items an update has to announce, in the terms that the claims use.
part of news

spec fn sounds_like(marked: MarkedPage, item: Int, sound: Sound) -> Bool {
  marked.page.has_item_at(item)
    and sound.phrases == speech.describe_item(marked.page, item).phrases
    and if marked.marks[item].region is some(region) {
      sound.region == marked.page.elements[region].id
    } else {
      sound.region is none
    }
}

// An item is known by how it sounded before the update, or before it became busy.
spec fn Change.was_known_by(self, id: Id, known: Sound?) -> Bool {
  was = @before.page.place_of(id) else return known is none
  if not @before.page.has_item_at(was) { return known is none }
  if @before.marks[was].is_busy { return known == @held.get(id) }
  known is some(sound) and sounds_like(@before, was, sound)
}

spec fn Change.may_have_news(self, region: Int) -> Bool {
  opaque

  0 <= region < @after.marks.size
    and (@after.marks[region].live == :urgent
      or @after.marks[region].is_atomic
      or any at in 0..@after.marks.size {
        (at == region or @after.page.is_part_of(at, region)) and @is_live_in_both(at)
      })
}

spec fn Change.is_live_in_both(self, at: Int) -> Bool {
  0 <= at < @after.marks.size
    and @after.marks[at].live is not none
    and @before.page.place_of(@after.page.elements[at].id) is some(was)
    and not is_within_hidden(@before.page.elements, was)
    and @before.marks[was].live is not none
}

// It's a cell that has no words, and has its live mark only from a part.
spec fn holds_live_part_and_no_words(page: Page, at: Int) -> Bool {
  opaque

  page.has_item_at(at)
    and is_blank_cell(page, at)
    and page.elements[at].live is none
    and any inner, element in page.elements {
      page.is_part_of(inner, at) and element.live is not none
    }
}

spec fn Change.is_settled_in(self, region: Int, at: Int) -> Bool {
  @after.page.has_item_at(at) and @after.marks[at].region == region and not @after.marks[at].is_busy
}

spec fn Change.is_news_in(self, region: Int, at: Int) -> Bool {
  @is_settled_in(region, at)
    and @may_have_news(region)
    and @after.marks[region].live is some(:polite | :urgent)
    and @cursor != at
    and not holds_live_part_and_no_words(@after.page, at)
    and @earlier_sound(@after.page.elements[at].id) != sound_of(@after, at)
}

internal spec fn Change.has_news(self, region: Int) -> Bool {
  any at in 0..@after.marks.size { @is_news_in(region, at) }
}

spec fn Change.gives(self, region: Int, at: Int) -> Bool {
  @is_news_in(region, at)
    or (@is_settled_in(region, at) and @after.marks[region].is_atomic and @has_news(region))
}

// These are the items before `end` that a region gives or counts: each once, in reading order, and
// none of them hidden.
internal spec fn Change.are_given(self, items: [Size], region: Int, end: Int) -> Bool {
  (every at in items {
    at < end and @gives(region, at) and not is_within_hidden(@after.page.elements, at)
  })
    and (every at in 0..end {
      if @gives(region, at) {
        any item in items { item == at }
      }
    })
    and every later in 1..items.size { items[later - 1] < items[later] }
}

// A busy item goes on being known as it was, except that a region which is silent takes it over.
spec fn Change.carries_over(self, held: HeldSounds, at: Int) -> Bool {
  if not @after.page.has_item_at(at) or not @after.marks[at].is_busy { return true }
  id = @after.page.elements[at].id
  known = @earlier_sound(id) else return not held.has(id)
  held.get(id) is some(kept)
    and kept.phrases == known.phrases
    and if @after.marks[at].region is some(region) and not @may_have_news(region) {
      kept.region == @after.page.elements[region].id
    } else {
      kept.region == known.region
    }
}

internal spec fn Change.leaves_held(self, held: HeldSounds) -> Bool {
  every at in 0..@after.marks.size { @carries_over(held, at) }
}
