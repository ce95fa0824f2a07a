// Works out an element's name, value and description, much as the W3C's "accname" rules do.
//
// A reference is never followed from an element that was itself reached by one, so circular labels
// can't loop. And no element is read twice for one name, so its cost is bounded by the page's size.
import unicode
import ./element { Id }
import ./page { Page, has_words }

// The text that's being gathered for one element.
type Wording { subject: Size, text: Text = "", used: Set<Size> = Set() }

// Returns the text of the elements that label it, or else its label, or else what it shows, if its
// role is one that's named by that.
internal fn name(page: Page, at: Size) -> Text {
  require at < page.elements.size

  claim terminates

  given = given_name(page, at)
  is_named_by_contents = page.elements[at].role.kind is :plain | :cell | :span | :graphic | :button
  if given.is_empty() and is_named_by_contents { shown_text(page, at) } else { given }
}

// Returns the name that the toolkit gave an element, by reference or by label.
internal fn given_name(page: Page, at: Size) -> Text {
  require at < page.elements.size

  claim terminates

  element = page.elements[at]
  referenced_or(page, at, element.labelled_by, element.label)
}

internal fn description(page: Page, at: Size) -> Text {
  require at < page.elements.size

  claim terminates

  element = page.elements[at]
  referenced_or(page, at, element.described_by, element.description)
}

// Returns what a field or a gauge holds. It's empty for a password, and for any other role.
internal fn value(page: Page, at: Size) -> Text {
  require at < page.elements.size

  claim terminates

  if page.elements[at].role.has_value() { shown_text(page, at) } else { "" }
}

// Returns an element's text, without that of its children.
internal fn own_text(page: Page, at: Size) -> Text {
  require at < page.elements.size

  var wording = Wording { subject: at }
  wording.add(page.elements[at].text)
  wording.text
}

fn referenced_or(page: Page, at: Size, references: [Id], fallback: Str) -> Text {
  var wording = Wording { subject: at }
  wording.add_referenced(page, references)
  if wording.text.is_empty() { wording.add(fallback) }
  wording.text
}

// Returns an element's text and then its children's, where a child's name replaces what it shows.
fn shown_text(page: Page, subject: Size) -> Text {
  require subject < page.elements.size

  var wording = Wording { subject, used: Set.of([subject]) }, at = subject + 1
  wording.add(page.elements[subject].text)
  while at < page.branches[subject].end {
    element = page.elements[at]
    size_before = wording.text.size
    is_skipped = is_left_out(page, at, subject)
    if not is_skipped and not element.role.has_value() and not wording.used.has(at) {
      wording.add_referenced(page, element.labelled_by)
    }

    at = if is_skipped or wording.text.size > size_before {
      page.branches[at].end
    } else {
      wording.add_element(page, at)
    }
  }

  wording.text
}

// The hidden parts of a visible element are left out, but a hidden element is read in full.
fn is_left_out(page: Page, at: Size, top: Size) -> Bool {
  require at < page.elements.size and top < page.elements.size

  page.branches[at].is_hidden and not page.branches[top].is_hidden
}

fn Wording.add_referenced(edit self, page: Page, references: [Id]) {
  for id in references {
    // Real pages often refer to an element that has gone, and the other references still count.
    top = page.place_of(id) else continue
    var at = top
    while at < page.branches[top].end {
      at = if is_left_out(page, at, top) { page.branches[at].end } else { @add_element(page, at) }
    }
  }
}

// Adds an element's label or text. Returns the place to read next, which is past its children if
// they aren't wanted.
fn Wording.add_element(edit self, page: Page, at: Size) -> Size {
  require at < page.elements.size

  element = page.elements[at]
  end = page.branches[at].end
  if @used.has(at) { return end }
  @used.add(at)

  // A field inside a label gives its value, as in "Repeat 3 times", but not to its own name.
  is_labelled = if element.role.has_value() { at == @subject } else { has_words(element.label) }
  if is_labelled {
    @add(element.label)
    return end
  }

  @add(element.text)
  at + 1
}

fn Wording.add(edit self, text: Str) {
  for word in unicode.words(text) {
    if not @text.is_empty() { @text.push(' ') }
    @text.add(word)
  }
}
