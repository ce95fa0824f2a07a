// Works out an element's name, value and description, much as the W3C's "accname" rules do.
//
// A reference is never followed from an element that was itself reached by one, so circular labels
// can't loop. And no element is read twice for one name, so its cost is bounded by the page's size.
part name_promises, proofs/names

import unicode
import ./element { Id }
import ./page { Page, has_words, is_within_hidden }

// A name, a value or a description. Any field may be showing a password, so this says whether it
// took words from a field's text, or from something inside a field.
internal data TracedText { text: Text, is_from_field: Bool = false }

// Where a piece of a name comes from. Pieces are chosen before any is spelled out, so that claims
// can say whose words are used.
data Source { place: Size, part: Part }
type Part = text | label | description

// The pieces that are being gathered for one element.
type Pieces {
  subject: Size,
  sources: List<Source> = [],
  used: Set<Size> = Set(),

  // Something inside a field referred to some of them. Those are part of the field's value, even if
  // they come from outside it.
  has_reference_from_field: Bool = false,
}

// Returns the text of the elements that label it, or else its label, or else what it shows, if its
// role is one that's named by that.
internal fn name(page: Page, at: Size) -> TracedText {
  require at < page.elements.size

  claim terminates
  claim never panics

  // This carries the claims of `name_pieces` over to the name, whatever this body becomes.
  claim result == name_pieces(page, at).joined(page)

  name_pieces(page, at).joined(page)
}

fn name_pieces(page: Page, at: Size) -> Pieces {
  require at < page.elements.size

  // An element that it refers to supplies its words, even if it's hidden.
  claim supply(page, at, page.elements[at].labelled_by, result.sources)

  // No other hidden words get in.
  claim every source in result.sources { may_name(page, at, source.place) }

  // Without a label, none of the words that it shows is missed.
  claim if is_unlabelled(page, at) and is_named_by_contents(page, at) {
    show_all(page, at, result.sources)
  }

  given = referenced_or(page, at, page.elements[at].labelled_by, :label)
  if given.sources.is_empty() and is_named_by_contents(page, at) { shown(page, at) } else { given }
}

fn is_named_by_contents(page: Page, at: Size) -> Bool {
  require at < page.elements.size

  page.elements[at].role.kind is :plain | :cell | :span | :graphic | :button
}

// Returns the name that the toolkit gave an element, by reference or by label.
internal fn given_name(page: Page, at: Size) -> TracedText {
  require at < page.elements.size

  claim terminates

  referenced_or(page, at, page.elements[at].labelled_by, :label).joined(page)
}

internal fn description(page: Page, at: Size) -> TracedText {
  require at < page.elements.size

  claim terminates

  referenced_or(page, at, page.elements[at].described_by, :description).joined(page)
}

// Returns what a field or a gauge holds. It's empty for a password, and for any other role.
internal fn value(page: Page, at: Size) -> TracedText {
  require at < page.elements.size

  claim terminates
  claim if page.elements[at].role.kind is :field { result.is_from_field or result.text.is_empty() }

  if page.elements[at].role.has_value() {
    shown(page, at).joined(page)
  } else {
    TracedText { text: "" }
  }
}

// Returns an element's text, without that of its children.
internal fn own_text(page: Page, at: Size) -> TracedText {
  require at < page.elements.size

  source = Source { place: at, part: :text }
  TracedText { text: spell(page, [source]), is_from_field: source.is_from_field(page) }
}

fn Pieces.joined(self, page: Page) -> TracedText {
  proved require every source in @sources { source.place < page.elements.size }

  TracedText {
    text: spell(page, @sources),
    is_from_field: @has_reference_from_field or @sources.any(source => source.is_from_field(page)),
  }
}

// Returns true for a field's text, and for any piece of something inside a field. A field's own
// label and description are only about it.
fn Source.is_from_field(self, page: Page) -> Bool {
  require @place < page.elements.size

  page.branches[@place].is_in_field
    or (@part is :text and page.elements[@place].role.kind is :field)
}

// Joins the words of some pieces, with one space between them.
fn spell(page: Page, sources: [Source]) -> Text {
  proved require every source in sources { source.place < page.elements.size }

  var text = Text()
  for source in sources {
    for word in unicode.words(text_of(page, source)) {
      if not text.is_empty() { text.push(' ') }
      text.add(word)
    }
  }

  text
}

fn text_of(page: Page, source: Source) -> Str {
  require source.place < page.elements.size

  element = page.elements[source.place]
  match source.part {
    :text => element.text
    :label => element.label
    :description => element.description
  }
}

fn referenced_or(page: Page, at: Size, references: [Id], fallback: Part) -> Pieces {
  require at < page.elements.size

  claim supply(page, at, references, result.sources)
  claim every source in result.sources {
    source.place == at or lead_to(page, references, source.place)
  }

  claim if references.is_empty() {
    own = Source { place: at, part: fallback }
    result.sources == if has_words(text_of(page, own)) { [own] } else { [] }
  }

  var pieces = Pieces { subject: at }
  pieces.add_referenced(page, at, references)
  proof reading_every_reference(pieces, page, references)
  if pieces.sources.is_empty() { pieces.add(page, Source { place: at, part: fallback }) }
  pieces
}

// Returns an element's text and then its children's, where a child's name replaces what it shows.
fn shown(page: Page, subject: Size) -> Pieces {
  require subject < page.elements.size

  claim every source in result.sources { may_name(page, subject, source.place) }
  claim show_all(page, subject, result.sources)
  claim result.traces_value(page) and result.subject == subject

  var pieces = Pieces { subject, used: Set.of([subject]) }, at = subject + 1
  pieces.add(page, Source { place: subject, part: :text })
  while at < page.branches[subject].end {
    invariant subject < at <= page.branches[subject].end and pieces.subject == subject
    invariant every source in pieces.sources { may_name(page, subject, source.place) }
    invariant pieces.used.has(subject)
      and have_words_of(page, pieces.sources, Source { place: subject, part: :text })
    invariant pieces.has_words_since(page, Set.of([subject]))
    invariant pieces.has_shown_children(page, at)
    invariant pieces.traces_value(page)

    proof staying_in_a_field(page, subject, at)
    element = page.elements[at]
    size_before = pieces.sources.size
    is_skipped = is_left_out(page, at, subject)
    if not is_skipped and not element.role.has_value() and not pieces.used.has(at) {
      pieces.add_referenced(page, at, element.labelled_by)
    }

    is_replaced = pieces.sources.size > size_before
    at = if is_skipped or is_replaced {
      page.branches[at].end
    } else {
      pieces.add_element(page, at)
    }
  }

  prove every inner in (subject + 1)..page.branches[subject].end {
    if is_shown_in(page, subject, inner) { pieces.used.has(inner) }
  } by {
    reading_what_is_shown(pieces, page, inner)
  }

  pieces
}

// The hidden parts of a visible element are left out, but a hidden element is read in full.
fn is_left_out(page: Page, at: Size, top: Size) -> Bool {
  require at < page.elements.size and top < page.elements.size

  page.branches[at].is_hidden and not page.branches[top].is_hidden
}

// A control's inner controls are read just after it, so whatever is around it holds them too.
fn is_in_inner_control(page: Page, subject: Size, top: Size, at: Size) -> Bool {
  top <= subject < page.elements.size
    and page.branches[subject].end <= at < page.end_as_given(subject)
}

// Adds the words of the elements that `referrer` is labelled or described by.
fn Pieces.add_referenced(edit self, page: Page, referrer: Size, references: [Id]) {
  require referrer < page.elements.size

  claim @grew_by(old self, page, references) and @has_children_since(page, old @used, 0, 0)
  claim every id in references {
    if page.place_of(id) is some(top) { @used.has(top) }
  }

  claim if references.is_empty() { identical(self, old self) }
  claim @has_reference_from_field
    == (old @has_reference_from_field
      or (page.branches[referrer].is_in_field and @sources.size > (old @sources).size))

  size_before = @sources.size
  for done, id in references {
    invariant @grew_by(old self, page, references) and @has_children_since(page, old @used, 0, 0)
    invariant every earlier in 0..done {
      if page.place_of(references[earlier]) is some(top) { @used.has(top) }
    }

    invariant if done == 0 { identical(self, old self) }

    // Real pages often refer to an element that has gone, and the other references still count.
    top = page.place_of(id) else continue
    var at = top
    while at < page.branches[top].end {
      invariant top <= at <= page.branches[top].end and (at == top or @used.has(top))
      invariant every outer in top..at {
        if page.holds(outer, at) {
          counts_in(page, top, outer) and not lies_in_inner_control(page, @subject, top, outer)
        }
      }

      invariant @grew_by(old self, page, references)
        and @has_children_since(page, old @used, at, page.branches[top].end)
      invariant every earlier in 0..done {
        if page.place_of(references[earlier]) is some(other) { @used.has(other) }
      }

      is_skipped = is_left_out(page, at, top) or is_in_inner_control(page, @subject, top, at)
      at = if is_skipped { page.branches[at].end } else { @add_element(page, at) }
    }
  }

  if page.branches[referrer].is_in_field and @sources.size > size_before {
    @has_reference_from_field = true
  }
}

// Adds an element's label or text. Returns the place to read next, which is past its children if
// they aren't wanted.
fn Pieces.add_element(edit self, page: Page, at: Size) -> Size {
  require at < page.elements.size

  element = page.elements[at]
  end = page.branches[at].end
  if @used.has(at) { return end }
  @used.add(at)

  // A field inside a label gives its value, as in "Repeat 3 times", but not to its own name. Nor
  // does a list box give itself its options.
  is_labelled = if element.role.has_value() {
    at == @subject
  } else {
    has_words(element.label) or (at == @subject and element.role is :list_box)
  }

  @add(page, Source { place: at, part: if is_labelled { :label } else { :text } })
  if is_labelled { end } else { at + 1 }
}

fn Pieces.add(edit self, page: Page, source: Source) {
  require source.place < page.elements.size

  if has_words(text_of(page, source)) { @sources.push(source) }
}
