// Runs each kind of command on very large and on hostile pages, and prints how long they took. It
// fails if an item is missed, the cursor is lost, or news is lost, repeated or can't be recalled.
import browse { Command, Element, Reader }

const size = 200_000

data Wrong { page: Text, why: Text }

fn long_article() -> List<Element> {
  List.filled_by(size, id => Element {
    id,
    role: if id % 100 == 0 { :heading } else { :paragraph },
    text: "The {id}th paragraph of a long page.",
  })
}

fn deep_nest() -> List<Element> {
  List.filled_by(size, id => Element {
    id,
    parent: if id > 0 { id - 1 } else { none },
    role: if id % 2 == 0 { :list } else { :list_item },
    text: "level",
  })
}

fn nested_tables() -> List<Element> {
  List.filled_by(size, id => Element {
    id,
    parent: if id > 0 { id - 1 } else { none },
    role: match id % 3 {
      0 => :table
      1 => :row
      else => :cell
    },
  })
}

// Each menu item holds a submenu, and then its own words.
fn nested_menus() -> List<Element> {
  deepest = size / 3 * 2
  List.filled_by(size, id => if id <= deepest {
    Element {
      id,
      parent: if id > 0 { id - 1 } else { none },
      role: if id % 2 == 0 { :menu_item } else { :menu },
    }
  } else {
    Element { id, parent: 2 * (size - 1 - id), role: :text, text: "More" }
  })
}

fn crowded_combo_box() -> List<Element> {
  List.filled_by(size, id => Element {
    id,
    parent: if id > 0 { 0 } else { none },
    role: if id == 0 { :combo_box } else { :option },
    text: "word",
  })
}

fn in_its_own_label(take elements: List<Element>) -> List<Element> {
  elements[0].parent = -2
  elements[0].labelled_by = [-2]
  [Element { id: -2, role: :generic, text: "City" }] + elements
}

// Every child of one link is labelled by the next child, by the link and by a huge hidden element.
fn tangled_labels() -> List<Element> {
  half = size / 2
  List.filled_by(size, id => Element {
    id,
    parent: if id == 0 or id == half { none } else if id < half { 0 } else { half },
    role: if id == 0 { :link } else { :text },
    text: "word",
    labelled_by: if 0 < id < half { [id % (half - 1) + 1, 0, half] } else { [] },
    is_hidden: id == half,
  })
}

// Every item is in one link.
fn crowded_link() -> List<Element> {
  List.filled_by(size, id => Element {
    id,
    parent: if id > 0 { 0 } else { none },
    role: if id == 0 { :link } else { :button },
    text: "word",
  })
}

fn table(columns: Int, row_span: browse.Span) -> List<Element> {
  var elements: List<Element> = [Element { id: 0, role: :table }]
  for row in 0..size / (columns + 1) {
    parent = elements.size
    elements.push(Element { id: parent, parent: 0, role: :row })
    for column in 0..columns {
      elements.push(Element {
        id: elements.size,
        parent,
        role: if row == 0 { :column_header } else if column == 0 { :row_header } else { :cell },
        text: "{row} by {column}",
        row_span,
      })
    }
  }

  elements
}

// Two rows of wide headers have data between them, and the last cell is under them all.
fn one_wide_cell() -> List<Element> {
  var elements: List<Element> = [Element { id: 0, role: :table }]
  for _ in 0..2 {
    parent = elements.size
    elements.push(Element { id: parent, parent: 0, role: :row })
    for _ in 0..size / 2 {
      elements.push(Element {
        id: elements.size,
        parent,
        role: :column_header,
        text: "word",
        column_span: 1000,
      })
    }

    row = elements.size
    elements.push(Element { id: row, parent: 0, role: :row })
    elements.push(Element { id: row + 1, parent: row, role: :cell, column_span: 0xffff_ffff })
  }

  elements
}

// All that's read in the header is remembered, and compared with its name on the way out.
fn crowded_header() -> List<Element> {
  List.filled_by(size, id => match id {
    0 => Element { id, role: :table }
    1 => Element { id, parent: 0, role: :row }
    2 => Element { id, parent: 1, role: :row_header }
    _ if id == size - 1 => Element { id, parent: 1, role: :cell }
    else => Element { id, parent: 2, role: :text, text: "line {id}" }
  })
}

fn one_long_text() -> List<Element> {
  [Element { id: 0, role: :text_box, text: "word ".repeat(size) }]
}

const commands: List<Command> = [
  :first,
  :next,
  :next_word,
  :next_word,
  :previous_word,
  :cell(:down),
  :cell(:right),
  :next_of(:heading),
  :next_of(:landmark),
  :last,
  :previous,
  :cell(:up),
  :cell(:left),
  :where_am_i,
  :previous_of(:landmark),
  :previous_of(:link),
  :activate,
  :focus(size / 3),
  :last,
]

fn try_page(title: Str, elements: [Element]) {
  started = Clock.monotonic()
  var reader = Reader.new(copy elements), slowest = 0s
  loading = Clock.monotonic() - started
  for command in commands {
    sent = Clock.monotonic()
    _ = reader.run(command)
    slowest = max(slowest, Clock.monotonic() - sent)
  }

  changed = Clock.monotonic()
  response = reader.update(copy elements[..elements.size.ceil_div(2)])
  updating = Clock.monotonic() - changed
  if response.position is none { fail Wrong { page: title, why: "the cursor was lost" } }
  Console.print(
    "{title}: load {loading.ms()} ms, slowest command {slowest.ms()} ms, update {updating.ms()} ms"
  )

  try_news("{title} in one region", in_one_region(elements))
}

fn in_one_region(elements: [Element]) -> List<Element> {
  [Element { id: -1, role: :main, live: :polite }]
    + elements.map(it => Element { ..it, parent: it.parent else -1 })
}

fn all_live(elements: [Element]) -> List<Element> {
  elements.map(it => Element { ..it, live: :polite })
}

// Rewords every element, and then gives the same list again.
fn try_news(title: Str, elements: [Element]) {
  var reader = Reader.new(copy elements)
  reworded = elements.map(it => Element { ..it, text: "new {it.text}" })
  started = Clock.monotonic()
  announcements = reader.update(reworded).announcements
  updating = Clock.monotonic() - started
  latest = announcements.last() else fail Wrong { page: title, why: "the news was lost" }
  if not reader.update(reworded).announcements.is_empty() {
    fail Wrong { page: title, why: "the news was repeated" }
  }

  asked = Clock.monotonic()
  recalled = reader.run(:recall(1))
  recalling = Clock.monotonic() - asked
  kept = latest.phrases.filter(it => it.kind is not :value)  // These pages' values are all fields'.
  if recalled.phrases != kept { fail Wrong { page: title, why: "it wasn't recalled" } }
  Console.print(
    "{title}: {announcements.size} announced in {updating.ms()} ms, recall {recalling.ms()} ms"
  )
}

// Every other field is a password box.
fn many_fields(label: Str) -> List<Element> {
  in_one_region(List.filled_by(size, id => Element {
    id,
    role: if id % 2 == 0 { :text_box } else { :password_box },
    label,
    text: "pin{id}",
  }))
}

// Fills the history with announcements of fields' values, and recalls each one.
fn try_recalling_fields() {
  var reader = Reader.new(many_fields("")), slowest = 0s
  for round in 0..=10 {
    relabelled = many_fields("round {round}")
    started = Clock.monotonic()
    response = reader.update(relabelled)
    slowest = max(slowest, Clock.monotonic() - started)
    if not response.speech().contains("pin") {
      fail Wrong { page: "many fields", why: "no value was announced" }
    }
  }

  for n in 1..=10 {
    if reader.run(:recall(n)).speech().contains("pin") {
      fail Wrong { page: "many fields", why: "a value was recalled" }
    }
  }

  Console.print("many fields: slowest update {slowest.ms()} ms")
}

fn try_renaming() {
  var reader = Reader.new(deep_nest())
  _ = reader.run(:last)
  renamed = deep_nest().map(it => Element { ..it, label: "new" })
  started = Clock.monotonic()
  count = reader.update(renamed).phrases.count(it => it.kind is :entered)
  if count != size / 2 {
    fail Wrong { page: "deep nest", why: "{count} new names were spoken" }
  }

  Console.print("deep nest: {count} lists renamed in {(Clock.monotonic() - started).ms()} ms")
}

fn read_through(title: Str, elements: [Element], expected: Int) {
  started = Clock.monotonic()
  var reader = Reader.new(copy elements), count = 0
  while reader.run(:next).obstacle is none { count += 1 }
  if count != expected { fail Wrong { page: title, why: "{count} items were read" } }
  Console.print("{title}: read {count} items in {(Clock.monotonic() - started).ms()} ms")
}

fn main() {
  try_page("long article", long_article())
  try_page("deep nest", deep_nest())
  try_page("nested tables", nested_tables())
  try_page("nested menus", nested_menus())
  try_page("crowded combo box", crowded_combo_box())
  try_page("combo box in its label", in_its_own_label(crowded_combo_box()))
  try_page("tangled labels", tangled_labels())
  try_page("crowded link", crowded_link())
  try_page("long table", table(9, 1))
  try_page("staircase of spans", table(1, 0xffff_ffff))
  try_page("one wide cell", one_wide_cell())
  try_page("crowded header", crowded_header())
  try_page("one long text", one_long_text())
  try_news("long article, all live", all_live(long_article()))
  try_news("deep nest, all live", all_live(deep_nest()))
  try_news("long table, all live", all_live(table(9, 1)))
  try_recalling_fields()
  try_renaming()
  read_through("long article", long_article(), size)
  read_through("crowded combo box", crowded_combo_box(), size)
  read_through("crowded header", crowded_header(), size - 3)
  read_through("long table", table(9, 1), size / 10 * 9)
}
