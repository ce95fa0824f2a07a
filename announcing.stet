// Puts an update's news in order, and into words.
import ./names
import ./news { Change }
import ./page { Page }
import ./response { Announcement }
import ./speech { Phrase, say }

// An announcement only counts any items past these.
const max_items = 20

// Returns one announcement for each region that has news, with the urgent ones first.
internal fn announce(change: Change) -> List<Announcement> {
  page = change.after.page
  items_by_region = change.items_by_region()
  var urgent = List<Announcement>(), polite = List<Announcement>()
  for at, marks in change.after.marks {
    items = items_by_region.get(at) else continue
    (region, phrases) = (page.elements[at].id, describe_news(page, at, items))
    if marks.live == :urgent {
      urgent.push(Announcement { region, urgency: :urgent, phrases })
    } else {
      polite.push(Announcement { region, urgency: :polite, phrases })
    }
  }

  urgent + polite
}

fn describe_news(page: Page, region: Size, items: [Size]) -> List<Phrase> {
  var phrases = List<Phrase>()
  if page.elements[region].role.is_container() {
    say(edit phrases, :name, names.given_name(page, region))
  }

  for item in items.first_items(max_items) { phrases.append(speech.describe_item(page, item)) }
  if items.size > max_items { say(edit phrases, :notice, "{items.size - max_items} more") }
  phrases
}
