// Why a name misses nothing: once an element is used, its children are used too, or are still
// ahead.
part of names

spec fn Pieces.has_words_since(self, page: Page, used_before: Set<Size>) -> Bool {
  every at in @used {
    used_before.has(at) or have_element(page, @subject, @sources, at)
  }
}

spec fn Pieces.grew_by(self, before: Pieces, page: Page, references: [Id]) -> Bool {
  @subject == before.subject
    and (every at in before.used { @used.has(at) })
    and (every source in before.sources { @sources.has(source) })
    and (@sources.size > before.sources.size or @sources == before.sources)
    and (every source in @sources {
      before.sources.has(source) or lead_to(page, references, source.place)
    })
    and @has_words_since(page, before.used)
}

// The children from `start` to `end` are still to be read.
spec fn Pieces.has_children_since(
  self,
  page: Page,
  used_before: Set<Size>,
  start: Int,
  end: Int,
) -> Bool {
  every child, branch in page.branches {
    if branch.parent is some(parent)
        and @used.has(parent)
        and not used_before.has(parent)
        and not gives_label(page, @subject, parent)
        and not lies_in_inner_control(page, @subject, parent, child)
        and counts_in(page, parent, child) {
      @used.has(child) or parent < start <= child < end
    }
  }
}

spec fn Pieces.has_shown_children(self, page: Page, start: Int) -> Bool {
  every child, branch in page.branches {
    if branch.parent is some(parent)
        and @used.has(parent)
        and (parent == @subject or not gives_label(page, @subject, parent))
        and counts_in(page, parent, child)
        and counts_in(page, @subject, parent)
        and page.elements[child].labelled_by.is_empty() {
      @used.has(child) or parent < start <= child
    }
  }
}

proof fn reading_every_reference(pieces: Pieces, page: Page, references: [Id]) {
  require pieces.has_children_since(page, Set(), 0, 0) and pieces.has_words_since(page, Set())
  require every id in references {
    if page.place_of(id) is some(top) { pieces.used.has(top) }
  }

  claim supply(page, pieces.subject, references, pieces.sources)

  prove every top in 0..page.elements.size {
    every at in 0..page.elements.size {
      if pieces.used.has(top) and is_read_in(page, pieces.subject, top, at) { pieces.used.has(at) }
    }
  } by {
    reading_a_reference(pieces, page, top, at)
  }
}

proof fn reading_a_reference(pieces: Pieces, page: Page, top: Size, at: Size) {
  require pieces.has_children_since(page, Set(), 0, 0)
  require pieces.used.has(top) and is_read_in(page, pieces.subject, top, at)
  decreases at

  claim pieces.used.has(at)

  if at > top and page.branches[at].parent is some(parent) {
    reading_a_reference(pieces, page, top, parent)
  }
}

proof fn reading_what_is_shown(pieces: Pieces, page: Page, at: Size) {
  require is_shown_in(page, pieces.subject, at) and pieces.used.has(pieces.subject)
  require pieces.has_shown_children(page, page.branches[pieces.subject].end)
  decreases at

  claim pieces.used.has(at)

  if at > pieces.subject and page.branches[at].parent is some(parent) {
    reading_what_is_shown(pieces, page, parent)
  }
}

proof fn staying_in_a_field(page: Page, outer: Size, at: Size) {
  require outer < at and page.holds(outer, at)
  decreases at

  claim if page.elements[outer].role.kind is :field { page.branches[at].is_in_field }

  if page.branches[at].parent is some(parent) and parent > outer {
    staying_in_a_field(page, outer, parent)
  }
}
