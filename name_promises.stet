// Whose words a name has to have, and whose it may have, in the terms that its claims use.
part of names

// A part of an element that counts toward its words. If the element is visible, so is the part.
spec fn counts_in(page: Page, top: Int, at: Int) -> Bool {
  page.holds(top, at)
    and (is_within_hidden(page.elements, top) or not is_within_hidden(page.elements, at))
}

spec fn lead_to(page: Page, references: [Id], at: Int) -> Bool {
  any id in references { page.place_of(id) is some(top) and counts_in(page, top, at) }
}

// The words are the subject's own, or else it refers to them, by itself or through one of its
// parts.
spec fn may_name(page: Page, subject: Int, at: Int) -> Bool {
  counts_in(page, subject, at) or any inner, element in page.elements {
    counts_in(page, subject, inner) and lead_to(page, element.labelled_by, at)
  }
}

// The element's label stands for all that's in it.
spec fn gives_label(page: Page, subject: Int, at: Int) -> Bool {
  if not 0 <= at < page.elements.size { return false }
  if page.elements[at].role.has_value() {
    at == subject
  } else {
    has_words(page.elements[at].label) or (at == subject and page.elements[at].role is :list_box)
  }
}

spec fn have_words_of(page: Page, sources: [Source], source: Source) -> Bool {
  source.place < page.elements.size
    and (sources.has(source) or not has_words(text_of(page, source)))
}

spec fn have_element(page: Page, subject: Int, sources: [Source], place: Size) -> Bool {
  part = if gives_label(page, subject, place) { Part.label } else { Part.text }
  have_words_of(page, sources, Source { place, part })
}

// It's in one of the subject's inner controls, and `top` isn't.
spec fn lies_in_inner_control(page: Page, subject: Int, top: Int, at: Int) -> Bool {
  0 <= top <= subject < page.elements.size
    and page.branches[subject].end <= at < page.end_as_given(subject)
}

// It's a part of `top` that no label around it stands for, outside the subject's inner controls.
spec fn is_read_in(page: Page, subject: Int, top: Int, at: Int) -> Bool {
  counts_in(page, top, at) and every outer in top..=at {
    if page.holds(outer, at) {
      not lies_in_inner_control(page, subject, top, outer)
        and (outer == at or not gives_label(page, subject, outer))
    }
  }
}

spec fn supply(page: Page, subject: Int, references: [Id], sources: [Source]) -> Bool {
  every id in references {
    every at in 0..page.elements.size {
      if page.place_of(id) is some(top) and is_read_in(page, subject, top, at) {
        have_element(page, subject, sources, at)
      }
    }
  }
}

spec fn is_unlabelled(page: Page, at: Int) -> Bool {
  0 <= at < page.elements.size
    and page.elements[at].labelled_by.is_empty()
    and not has_words(page.elements[at].label)
}

// It's a part of the subject that no label or reference stands for.
spec fn is_shown_in(page: Page, subject: Int, at: Int) -> Bool {
  counts_in(page, subject, at) and every outer in (subject + 1)..=at {
    if page.holds(outer, at) {
      page.elements[outer].labelled_by.is_empty()
        and (outer == at or not gives_label(page, subject, outer))
    }
  }
}

spec fn show_all(page: Page, subject: Size, sources: [Source]) -> Bool {
  have_words_of(page, sources, Source { place: subject, part: :text })
    and every at in (subject + 1)..page.elements.size {
      if is_shown_in(page, subject, at) { have_element(page, subject, sources, at) }
    }
}

// If the subject is a field, any words that it shows are known to be a field's.
spec fn Pieces.traces_value(self, page: Page) -> Bool {
  if @subject >= page.elements.size or page.elements[@subject].role.kind is not :field {
    return true
  }

  @has_reference_from_field or every source in @sources {
    source.place < page.elements.size and source.is_from_field(page)
  }
}
