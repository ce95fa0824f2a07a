// What an update's announcements have to say, in the terms that the claims use.
part of announcing

internal spec fn are_made_from(announcements: [Announcement], drafts: [Draft]) -> Bool {
  announcements.size == drafts.size and every at, draft in drafts {
    announcements[at].region == draft.region
      and announcements[at].urgency == draft.urgency
      and announcements[at].phrases == draft.said.phrases
  }
}

// Each region with news has one announcement, and no other has any.
internal spec fn tell_all(drafts: [Draft], change: Change) -> Bool {
  are_true_and_in_order(drafts, change, change.after.marks.size)
    and every region, element in change.after.page.elements {
      if change.has_news(region) {
        any it in drafts { it.region == element.id }
      }
    }
}

spec fn are_true_and_in_order(drafts: [Draft], change: Change, end: Int) -> Bool {
  page = change.after.page
  (every it in drafts {
    page.place_of(it.region) is some(region)
      and region < end
      and change.has_news(region)
      and (it.urgency is :urgent) == (change.after.marks[region].live == :urgent)
      and tell(it.said, change, region)
  })
    and every later in 0..drafts.size {
      every earlier in 0..later { is_ahead(drafts[earlier], drafts[later], page) }
    }
}

spec fn is_ahead(one: Draft, other: Draft, page: Page) -> Bool {
  if one.urgency != other.urgency { return one.urgency is :urgent }
  (page.place_of(one.region) else 0) < (page.place_of(other.region) else 0)
}

spec fn tell(said: TracedSpeech, change: Change, region: Size) -> Bool {
  opaque

  any items: List<Size> {
    change.are_given(items, region, change.after.marks.size)
      and read_out(said, change.after.page, region, items)
  }
}

// Apart from headers, they're the region's name, its first 20 items and a count of the rest.
spec fn read_out(said: TracedSpeech, page: Page, region: Size, items: [Size]) -> Bool {
  opaque

  without_headers(said)
    == title(page, region) + descriptions(page, items, min(items.size, 20)) + count_of_rest(items)
}

spec fn count_of_rest(items: [Size]) -> [(Phrase, Bool)] {
  if items.size <= 20 { return [] }
  [(Phrase { kind: :notice, text: "{items.size - 20} more" }, false)]
}

spec fn without_headers(said: TracedSpeech) -> [(Phrase, Bool)] {
  said.traces().filter(it => it.0.kind is not :header)
}

spec fn title(page: Page, region: Size) -> [(Phrase, Bool)] {
  if region >= page.elements.size or not page.elements[region].role.is_container() { return [] }
  saying(:name, names.given_name(page, region))
}

spec fn descriptions(page: Page, items: [Size], count: Int) -> [(Phrase, Bool)] {
  decreases max(count, 0)

  if not 0 < count <= items.size or items[count - 1] >= page.elements.size { return [] }
  descriptions(page, items, count - 1) + speech.describe_item(page, items[count - 1]).traces()
}
