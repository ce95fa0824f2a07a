// Random marks, and a slow account of what's announced. It's written from README.md and NOTES.md,
// and only asks the package for names, and for what `:repeat` says.
import browse { Announcement, Element, Live, Phrase, Reader }
import random
import ./model { pick }
import ./table_model

fn with_marks(edit rng: random.Rng, element: Element) -> Element {
  Element {
    ..element,
    live: if rng.below(if element.parent is none { 2 } else { 6 }) == 0 {
      pick<Live>(edit rng, [:polite, :polite, :urgent, :off])
    } else {
      none
    },
    is_atomic: rng.below(4) == 0,
    is_busy: rng.below(12) == 0,
  }
}

pub fn marked_page(edit rng: random.Rng) -> List<Element> {
  page = if rng.below(2) == 0 {
    model.random_page(edit rng)
  } else {
    table_model.random_tables(edit rng)
  }

  page.map(element => with_marks(edit rng, element))
}

// Each version is made from the same first page, so what goes from one often comes back in the
// next.
pub fn version_of(edit rng: random.Rng, first: [Element]) -> List<Element> {
  page = if rng.below(2) == 0 { model.changed_page(edit rng, first) } else { copy first }
  page.map(element => match rng.below(12) {
    0 => with_marks(edit rng, element)
    1 => Element { ..element, is_busy: not element.is_busy }
    2 | 3 => Element { ..element, text: "news{rng.below(2)}" }
    else => element
  })
}

// Returns the elements whose marks count as this one's own, in reading order.
fn bearers(page: [Element], element: Element) -> List<Element> {
  if model.is_hidden(page, element.id) { return [] }
  if model.whole_item(page, element.id) != element.id { return [element] }
  parts = model.ids_in_order(page, element.id).filter(id => not model.is_hidden(page, id))
  [element] + parts.map(id => model.lineage(page, id)[0])
}

data Region { element: Element, live: Live, is_atomic: Bool, live_parts: List<Int> }
data Item { id: Int, region: Int?, is_busy: Bool, phrases: List<Phrase> }

fn regions_of(page: [Element]) -> List<Region> {
  model.ids_in_order(page).filter_map(id => {
    marked = bearers(page, model.lineage(page, id)[0])
    live = try marked.filter_map(it => it.live).first()
    live_parts = marked[1..].filter(it => it.live is not none).map(it => it.id)
    Region { element: marked[0], live, is_atomic: marked.any(it => it.is_atomic), live_parts }
  })
}

fn items_of(page: [Element], regions: [Int]) -> List<Item> {
  var reader = Reader.new(copy page)
  model.items_under(page, none).map(id => {
    _ = reader.run(:go_to(id))
    lineage = model.lineage(page, id)
    Item {
      id,
      region: lineage.first_where(it => regions.has(it.id))?.id,
      is_busy: (lineage + bearers(page, lineage[0])).any(it => it.is_busy),
      phrases: reader.run(:repeat).phrases,
    }
  })
}

// `settled` has each item as it was when it last wasn't busy.
pub type Announcer { regions: List<Int> = [], settled: Map<Int, Item> = Map() }

pub fn Announcer.new(page: [Element]) -> Announcer {
  var announcer = Announcer {}
  _ = announcer.update(page, none)
  announcer
}

pub fn Announcer.update(edit self, page: [Element], cursor: Int?) -> List<Announcement> {
  regions = regions_of(page)
  items = items_of(page, regions.map(it => it.element.id))
  var announcements = List<Announcement>()
  for region in regions.sorted_by(it => it.live is not :urgent) {
    id = region.element.id
    own = items.filter(it => it.region == id)
    is_known = @regions.has(id) or region.live_parts.any(it => @regions.has(it))
    if not (is_known or region.live is :urgent or region.is_atomic) {
      for item in own {
        if edit @settled.get(item.id) is some(known) { known.region = id }
      }

      continue
    }

    is_cell = model.cells.has(region.element.role)
    if is_cell and region.element.live is none and name_of(Reader.new(copy page), id) == "" {
      continue
    }

    ready = own.filter(it => not it.is_busy)
    news = ready.filter(it => it.id != cursor and @settled.get(it.id) != it)
    if region.live is :off or news.is_empty() { continue }
    announcements.push(Announcement {
      region: id,
      urgency: if region.live is :urgent { :urgent } else { :polite },
      phrases: wording(page, region.element, if region.is_atomic { ready } else { news }),
    })
  }

  @regions = regions.map(it => it.element.id)
  @settled.retain((id, _) => items.any(it => it.id == id))
  for item in items.filter(it => not it.is_busy) { @settled[item.id] = item }
  announcements
}

fn wording(page: [Element], region: Element, items: [Item]) -> List<Phrase> {
  (reader, areas) = (Reader.new(copy page), table_model.areas(page))
  headers = items.first_items(20).map(item => {
    cells = table_model.cells_around(page, areas, item.id)
    cells.last_items(1).flat_map(cell => table_model.headers_of(page, areas, cell))
  })

  var phrases = List<Phrase>()
  if model.is_container(region.role) {
    phrases.push(Phrase { kind: :name, text: name_of(reader, region.id) })
  }

  for at, item in items.first_items(20) {
    left_out: List<Int> = if at == 0 {
      []
    } else {
      headers[at - 1] + model.lineage(page, items[at - 1].id).map(it => it.id)
    }

    for id in Set.of(headers[at]) {
      if not left_out.has(id) {
        phrases.push(Phrase { kind: :header, text: name_of(reader, id) })
      }
    }

    phrases.extend(item.phrases)
  }

  if items.size > 20 {
    phrases.push(Phrase { kind: :notice, text: "{items.size - 20} more" })
  }

  phrases.filter(it => it.text != "")
}

fn name_of(reader: Reader, id: Int) -> Text { reader.name_of(id) else panic("it's on the page") }
