// Which headers a move has to announce, in the terms that the claims use.
part of surroundings

// The headers of the cells among some frames, in the order that they're announced.
internal spec fn headers_in_frames(frames: [Frame]) -> [Header] {
  last = frames.last() else return []
  outer = headers_in_frames(frames[..frames.size - 1])
  if last.cell is some(cell) { outer + cell.headers } else { outer }
}

spec fn include(headers: [Header], id: Id) -> Bool {
  any header in headers { header.id == id }
}

spec fn are_cells_among(cells: Set<Id>, frames: [Frame]) -> Bool {
  every id: Id {
    cells.has(id) == any frame in frames { frame.id == id and frame.cell is not none }
  }
}

// The user is stepping off this header, and has heard every word of its name there.
spec fn Surroundings.has_read(self, header: Id, name: Text) -> Bool {
  (any frame in @frames { frame.id == header and frame.cell is not none })
    and words.are_all_in(name, @read_in_cell)
}

// The names of the headers that have changed, each once. One has changed if it didn't apply before,
// or, unless this is quiet, if the user knows it by other words.
internal spec fn Surroundings.changed(
  self,
  page: Page,
  headers: [Header],
  is_quiet: Bool,
) -> [Phrase] {
  last = headers.last() else return []
  earlier = headers[..headers.size - 1]
  announced = @changed(page, earlier, is_quiet)
  if include(earlier, last.id) or last.place >= page.elements.size { return announced }
  name = names.name(page, last.place).text
  if @heard.get(last.id) is some(known) and (is_quiet or known == name) { return announced }
  if name.is_empty() or @has_read(last.id, name) { return announced }
  announced + [Phrase { kind: :header, text: name }]
}

// The user then knows just these headers, each by its present name unless that was held back.
internal spec fn Surroundings.learn(
  self,
  heard: Map<Id, Text>,
  page: Page,
  headers: [Header],
  is_quiet: Bool,
) -> Bool {
  (every id: Id { heard.has(id) == include(headers, id) }) and every id, name in heard {
    if is_quiet and @heard.get(id) is some(known) {
      name == known
    } else {
      page.place_of(id) is some(at) and name == names.name(page, at).text
    }
  }
}

// Of the headers that it has settled, the phrases have just those that changed.
spec fn HeaderTracker.tracks(self, phrases: [Phrase], page: Page) -> Bool {
  are_cells_among(@cells_before, @known.frames)
    and headers_among(phrases) == @known.changed(page, @settled, @is_quiet)
    and @known.learn(@heard, page, @settled, @is_quiet)
}

// Nothing counts as read unless it has been spoken since the cursor came into its cell.
internal spec fn Surroundings.has_only_read(self, before: Surroundings, said: [Phrase]) -> Bool {
  every text in @read_in_cell {
    are_content(said, text)
      or (before.read_in_cell.has(text)
        and innermost_cell(before.frames) == innermost_cell(@frames))
  }
}

spec fn are_content(phrases: [Phrase], text: Text) -> Bool {
  any phrase in phrases { phrase.is_content() and phrase.text == text }
}

// The frames have each table cell that's around an item, with just that cell's headers.
internal spec fn surround(frames: [Frame], page: Page, tables: Tables, item: Int) -> Bool {
  (every frame in frames {
    page.holds(frame.place, item) and frame.is_true_to(page, tables)
  })
    and every outer in 0..page.elements.size {
      if page.holds(outer, item) and tables.spot_of(outer) is not none {
        any frame in frames { frame.place == outer }
      }
    }
}

spec fn Frame.is_true_to(self, page: Page, tables: Tables) -> Bool {
  if @place >= page.elements.size or @id != page.elements[@place].id { return false }
  found = tables.spot_of(@place) else return @cell is none
  @cell is some(cell)
    and tables.fit(page)
    and cell.headers.map(header => header.place) == tables.headers_of(page, found)
}
