// Puts an update's news in order, and into words.
part announcement_promises

import ./element { Id }
import ./names
import ./news { Change }
import ./page { Page }
import ./response { Announcement, Urgency }
import ./speech { Phrase, TracedSpeech, say, saying }
import ./tables { Tables }

// An announcement only counts any items past these.
const max_items = 20

// An announcement that still knows which of its phrases came from a field.
internal data Draft { region: Id, urgency: Urgency, said: TracedSpeech }

internal fn finish(take drafts: List<Draft>) -> List<Announcement> {
  claim are_made_from(result, old drafts)

  var announcements = List<Announcement>()
  for draft in take drafts {
    Draft { region, urgency, said } = take draft
    announcements.push(Announcement { region, urgency, phrases: said.phrases })
  }

  announcements
}

// Returns one announcement for each region that has news, with the urgent ones first.
internal fn announce(change: Change, tables: Tables) -> List<Draft> {
  proved require tables.fit(change.after.page)

  claim tell_all(result, change)

  page = change.after.page
  items_by_region = change.items_by_region()
  if items_by_region.is_empty() { return [] }

  cells = tables.nearest_cells(page)
  var urgent = List<Draft>(), polite = List<Draft>()
  for at, marks in change.after.marks {
    invariant are_true_and_in_order(urgent, change, at) and urgent.all(it => it.urgency is :urgent)
    invariant are_true_and_in_order(polite, change, at) and polite.all(it => it.urgency is :polite)
    invariant every done, element in page.elements {
      if done < at and change.has_news(done) {
        urgent.any(it => it.region == element.id) or polite.any(it => it.region == element.id)
      }
    }

    items = items_by_region.get(at) else continue
    (region, said) = (page.elements[at].id, describe_news(page, tables, cells, at, items))

    prove tell(said, change, at) by {
      prove change.are_given(items, at, change.after.marks.size)
      prove read_out(said, change.after.page, at, items)
      unfold tell(said, change, at)
    }

    if marks.live == :urgent {
      urgent.push(Draft { region, urgency: :urgent, said })
    } else {
      polite.push(Draft { region, urgency: :polite, said })
    }
  }

  urgent + polite
}

fn describe_news(
  page: Page,
  tables: Tables,
  cells: [Size?],
  region: Size,
  items: [Size],
) -> TracedSpeech {
  proved require tables.fit(page) and cells.size == page.elements.size
  proved require region < page.elements.size and every item in items { page.has_item_at(item) }

  claim read_out(result, page, region, items)

  var said = TracedSpeech {}
  if page.elements[region].role.is_container() { said.quote(:name, names.given_name(page, region)) }

  var previous: Size? = none, known = Set<Size>()
  for done, item in items.first_items(max_items) {
    invariant without_headers(said) == title(page, region) + descriptions(page, items, done)

    headers = headers_if_in_cell(page, tables, cells[item])
    for header in headers {
      invariant without_headers(said) == title(page, region) + descriptions(page, items, done)

      was_in_it = previous is some(place) and header <= place < page.branches[header].end
      if not known.has(header) and not was_in_it { said.quote(:header, names.name(page, header)) }

      known.add(header)
    }

    said.append(speech.describe_item(page, item))
    (previous, known) = (item, Set.of(headers))
  }

  if items.size > max_items {
    spec given = said.traces()
    say(edit said.phrases, :notice, "{items.size - max_items} more")
    prove said.traces() == given + count_of_rest(items)
  }

  said
}

fn headers_if_in_cell(page: Page, tables: Tables, cell: Size?) -> List<Size> {
  proved require tables.fit(page)

  claim every header in result { header < page.elements.size }

  if cell is some(place) and tables.spot_of(place) is some(spot) {
    tables.headers_of(page, spot)
  } else {
    []
  }
}
