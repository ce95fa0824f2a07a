// What an update's announcements have to say, in the terms that the claims use.
part of announcing

// Each region with news has one announcement, and no other has any.
internal spec fn tell_all(announcements: [Announcement], change: Change) -> Bool {
  are_true_and_in_order(announcements, change, change.after.marks.size)
    and every region, element in change.after.page.elements {
      if change.has_news(region) {
        any it in announcements { it.region == element.id }
      }
    }
}

spec fn are_true_and_in_order(announcements: [Announcement], change: Change, end: Int) -> Bool {
  page = change.after.page
  (every it in announcements {
    page.place_of(it.region) is some(region)
      and region < end
      and change.has_news(region)
      and (it.urgency is :urgent) == (change.after.marks[region].live == :urgent)
      and tell(it.phrases, change, region)
  })
    and every later in 0..announcements.size {
      every earlier in 0..later { is_ahead(announcements[earlier], announcements[later], page) }
    }
}

spec fn is_ahead(one: Announcement, other: Announcement, page: Page) -> Bool {
  if one.urgency != other.urgency { return one.urgency is :urgent }
  (page.place_of(one.region) else 0) < (page.place_of(other.region) else 0)
}

spec fn tell(phrases: [Phrase], change: Change, region: Size) -> Bool {
  opaque

  any items: List<Size> {
    change.are_given(items, region, change.after.marks.size)
      and read_out(phrases, change.after.page, region, items)
  }
}

proof fn telling(phrases: [Phrase], change: Change, region: Size, items: List<Size>) {
  require change.are_given(items, region, change.after.marks.size)
  require read_out(phrases, change.after.page, region, items)

  claim tell(phrases, change, region)
}

// Apart from headers, they're the region's name, its first 20 items and a count of the rest.
spec fn read_out(phrases: [Phrase], page: Page, region: Size, items: [Size]) -> Bool {
  start = title(page, region) + descriptions(page, items, min(items.size, 20))
  without_headers(phrases)
    == if items.size <= 20 {
      start
    } else {
      start + [Phrase { kind: :notice, text: "{items.size - 20} more" }]
    }
}

spec fn without_headers(phrases: [Phrase]) -> [Phrase] {
  phrases.filter(phrase => phrase.kind is not :header)
}

spec fn title(page: Page, region: Size) -> [Phrase] {
  if region >= page.elements.size or not page.elements[region].role.is_container() { return [] }
  name = names.given_name(page, region)
  if name.is_empty() { [] } else { [Phrase { kind: :name, text: name }] }
}

spec fn descriptions(page: Page, items: [Size], count: Int) -> [Phrase] {
  decreases max(count, 0)

  if not 0 < count <= items.size or items[count - 1] >= page.elements.size { return [] }
  descriptions(page, items, count - 1) + speech.describe_item(page, items[count - 1])
}
