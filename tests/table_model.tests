// Random tables, and a slow account of their slots and headers. Like model.tests, it's written from
// README.md and NOTES.md, and uses none of the package's code.
import browse { Direction, Element, Reader, Role, Span }
import random
import ./model { pick }

// Returns a table between two texts, one of them hidden. Its cells may be hidden, span, list their
// headers, and hold several items or another table.
pub fn random_tables(edit rng: random.Rng) -> List<Element> {
  var page = List<Element>()
  add(edit rng, edit page, :text, none)
  add(edit rng, edit page, :table, none)
  page.push(Element { id: page.size, role: :text, text: "unseen", is_hidden: true })
  page
}

fn add(edit rng: random.Rng, edit page: List<Element>, role: Role, parent: Int?) {
  id = page.size
  is_cell = model.cells.has(role)
  page.push(Element {
    id,
    parent,
    role,
    text: if role is :table | :row { "" } else { pick<Text>(edit rng, ["", "a{id}", "a{id} b"]) },
    label: if rng.below(8) == 0 { "label{id}" } else { "" },
    headers: if rng.below(6) == 0 { [rng.below(id + 9), rng.below(id + 9)] } else { [] },
    is_hidden: parent is not none and rng.below(12) == 0,
    row_span: pick<Span>(edit rng, [1, 1, 1, 1, 2, 3]),
    column_span: pick<Span>(edit rng, [1, 1, 1, 1, 2, 3]),
  })

  is_nested = model.lineage(page, id).count(it => it.role is :table) > 1
  if role is :table | :row {
    for _ in 0..=rng.below(if is_nested { 2 } else { 5 }) {
      add(edit rng, edit page, if role is :table { :row } else { pick(edit rng, model.cells) }, id)
    }
  }

  while is_cell and page.size < 60 and rng.below(3) == 0 {
    add(edit rng, edit page, pick<Role>(edit rng, [:text, :check_box, :link, :table]), id)
  }
}

// The slots that an exposed cell covers. They count from 0, without hidden rows and empty columns.
pub data Area { cell: Element, table: Int, rows: List<Int>, columns: List<Int> }

// Returns the area of every exposed cell on a page, by the cell's id.
pub fn areas(page: [Element]) -> Map<Int, Area> {
  var found = Map<Int, Area>()
  for table in page {
    if table.role is not :table or not model.is_reachable(page, table.id) { continue }
    rows = parts(page, table.id).filter(it => it.role is :row)
    slots = fill_slots(page, rows).filter((_, cell) => not model.is_hidden(page, cell.id))
    columns = Set.of(slots.keys().map(slot => slot.0)).keys().sorted()
    for (x, y), cell in slots {
      if model.is_hidden(page, rows[y].id) { continue }
      edit area =
        found.get_or_insert(cell.id, Area { cell, table: table.id, rows: [], columns: [] })
      area.rows.push_unique(rows[..y].count(row => not model.is_hidden(page, row.id)))
      area.columns.push_unique(columns.count(other => other < x))
    }
  }

  found
}

// Returns the area of each of a table's cells, as it would be if nothing were hidden.
fn full_areas(page: [Element], table: Int) -> Map<Int, Area> {
  var found = Map<Int, Area>()
  for (x, y), cell in fill_slots(page, parts(page, table).filter(it => it.role is :row)) {
    edit area = found.get_or_insert(cell.id, Area { cell, table, rows: [], columns: [] })
    area.rows.push_unique(y)
    area.columns.push_unique(x)
  }

  found
}

// Returns the outermost tables, rows and cells inside an element.
fn parts(page: [Element], parent: Int) -> List<Element> {
  var found = List<Element>()
  for child in model.children(page, parent) {
    if child.role is :table | :row or model.cells.has(child.role) {
      found.push(child)
    } else if child.role is :password_box {
      continue
    } else if model.is_hidden(page, child.id) or not model.is_one_item(page, child) {
      found.append(parts(page, child.id))
    }
  }

  found
}

fn fill_slots(page: [Element], rows: [Element]) -> Map<(Int, Int), Element> {
  var slots = Map<(Int, Int), Element>()
  for y, row in rows {
    var x = 0
    for cell in parts(page, row.id).filter(it => model.cells.has(it.role)) {
      while slots.has((x, y)) { x += 1 }
      for _ in 0..cell.column_span {
        if slots.has((x, y)) { break }
        for below in y..min(y + cell.row_span, rows.size) { slots[(x, below)] = cell }
        x += 1
      }
    }
  }

  slots
}

pub fn headers_of(page: [Element], areas: Map<Int, Area>, area: Area) -> List<Int> {
  listed = area.cell.headers.filter(id => id != area.cell.id and page.any(it => it.id == id))
  if not listed.is_empty() { return listed }
  full = full_areas(page, area.table)
  (others, own, exposed) = (full.values(), full[area.cell.id], areas.keys())
  headers_above(others.map(turned), turned(own), :row_header, exposed)
    + headers_above(others, own, :column_header, exposed)
}

fn turned(area: Area) -> Area { Area { ..area, rows: area.columns, columns: area.rows } }

fn headers_above(others: [Area], area: Area, role: Role, exposed: [Int]) -> List<Int> {
  ids = area.columns.flat_map(column => headers_in_column(others, area, column, role, exposed))
  kept = others.filter(it => ids.has(it.cell.id))
  kept.sorted_by(it => (it.rows[0] + it.rows.size, it.columns[0])).map(it => it.cell.id)
}

// A header is replaced by a later one over the same columns, if a slot without a header is between.
// A hidden one neither applies nor replaces another.
fn headers_in_column(
  others: [Area],
  area: Area,
  column: Int,
  role: Role,
  exposed: [Int],
) -> List<Int> {
  above = others.filter(it => {
    it.cell.role == role and it.rows[0] < area.rows[0] and it.columns.has(column)
  })

  shown = above.filter(it => exposed.has(it.cell.id))
  later = if area.cell.role == role { shown + [area] } else { shown }
  kept = shown.filter(header => not later.any(other => {
    between = List.filled_by(other.rows[0], y => y).filter(y => y > header.rows[0])
    other.columns == header.columns and between.any(y => not above.any(it => it.rows.has(y)))
  }))

  kept.map(it => it.cell.id)
}

// Returns the cells around an item, outermost first.
pub fn cells_around(page: [Element], areas: Map<Int, Area>, item: Int?) -> List<Area> {
  id = item else return []
  model.lineage(page, id).filter_map(it => copy areas.get(it.id)).reversed()
}

// Returns the containers and table cells around the cursor, outermost first. If an update replaces
// either, the containers inside it are left and entered again.
pub fn around(page: [Element], cells: [Int], reader: Reader) -> List<Element> {
  position = reader.position() else return []
  model.lineage(page, position.element)
    .filter(it => model.is_container(it.role) or cells.has(it.id))
    .reversed()
}

// Counts those that the cursor has stayed in.
pub fn count_kept(before: [Element], after: [Element]) -> Size {
  var kept = 0
  while kept < min(before.size, after.size)
      and (before[kept].id, before[kept].role) == (after[kept].id, after[kept].role) {
    kept += 1
  }

  kept
}

pub data Slot { area: Area, row: Int, column: Int }

// Goes a slot at a time until it's in another cell. No random table is 50 slots across.
pub fn step(areas: Map<Int, Area>, start: Slot, direction: Direction) -> Slot? {
  others = areas.values().filter(it => it.table == start.area.table and it != start.area)
  for distance in 1..50 {
    (row, column) = match direction {
      :up => (start.row - distance, start.column)
      :down => (start.row + distance, start.column)
      :left => (start.row, start.column - distance)
      :right => (start.row, start.column + distance)
    }

    if others.first_where(it => it.rows.has(row) and it.columns.has(column)) is some(area) {
      // The cursor is in the row or column that's announced, which is the cell's first.
      if direction is :up | :down { return Slot { area, row: area.rows[0], column } }
      return Slot { area, row, column: area.columns[0] }
    }
  }

  none
}
