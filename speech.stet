// Puts items into words.
import ./element { Checked, Element, Id, Role }
import ./names { TracedText }
import ./page { Page }

// A toolkit can use this to choose a voice, or to leave out what its user doesn't want to hear.
pub type PhraseKind =
  | left        // A container that the cursor has left.
  | entered     // One that it has come into, or that's spoken again as if it had.
  | coordinate  // The number of a row or a column.
  | header
  | word
  | name
  | role
  | value
  | state
  | description
  | notice  // The reader's own words, such as "end of page" or "3 more".

pub data Phrase { kind: PhraseKind, text: Text }

// This is kept apart from the phrase, since where words came from doesn't change how they sound.
internal data TracedPhrase { phrase: Phrase, is_from_field: Bool }

internal spec fn headers_among(phrases: [Phrase]) -> [Phrase] {
  phrases.filter(phrase => phrase.kind is :header)
}

// Adds a phrase, unless there's nothing to say.
internal fn say(edit phrases: List<Phrase>, kind: PhraseKind, take text: Text) {
  claim headers_among(phrases)
    == if kind is :header and not (old text).is_empty() {
      headers_among(old phrases) + [Phrase { kind, text: old text }]
    } else {
      headers_among(old phrases)
    }

  if not text.is_empty() { phrases.push(Phrase { kind, text }) }
}

// The same, for a phrase that may be kept for recall.
internal fn say_traced(edit phrases: List<TracedPhrase>, kind: PhraseKind, take words: TracedText) {
  TracedText { text, is_from_field } = take words
  if not text.is_empty() {
    phrases.push(TracedPhrase { phrase: Phrase { kind, text }, is_from_field })
  }
}

internal fn untraced(take traced: List<TracedPhrase>) -> List<Phrase> {
  claim result == (old traced).map(it => it.phrase)

  var phrases = List<Phrase>()
  for it in take traced { phrases.push(it.phrase) }
  phrases
}

spec fn have_no_header(traced: [TracedPhrase]) -> Bool {
  every it in traced { it.phrase.kind is not :header }
}

spec fn trace_every_value(traced: [TracedPhrase]) -> Bool {
  every it in traced {
    it.phrase.kind is not :value or it.is_from_field or it.phrase.text == "blank"
  }
}

// Returns true for the page's own words, and false for what's said about them.
internal fn Phrase.is_content(self) -> Bool { @kind is :name | :value | :word }

internal fn describe_item(page: Page, at: Size) -> List<Phrase> {
  require at < page.elements.size

  claim headers_among(result).size == 0

  untraced(trace_item(page, at))
}

internal fn trace_item(page: Page, at: Size) -> List<TracedPhrase> {
  require at < page.elements.size

  claim have_no_header(result)
  claim if page.elements[at].role.kind is :field { trace_every_value(result) }

  var phrases = List<TracedPhrase>()
  if page.readings[at] is :whole {
    phrases = trace_element(page, at)
  } else {
    say_traced(edit phrases, :name, names.own_text(page, at))
  }

  for span in spans_around(page, at) {
    say_traced(edit phrases, :name, names.given_name(page, span))
    say_traced(edit phrases, :role, TracedText { text: role_text(page.elements[span]) })
    say_states(edit phrases, page, span)
  }

  phrases
}

// Describes an element as one thing, whatever is inside it.
internal fn describe_element(page: Page, at: Size) -> List<Phrase> {
  require at < page.elements.size

  claim headers_among(result).size == 0

  untraced(trace_element(page, at))
}

fn trace_element(page: Page, at: Size) -> List<TracedPhrase> {
  require at < page.elements.size

  claim have_no_header(result)
  claim if page.elements[at].role.kind is :field { trace_every_value(result) }

  element = page.elements[at]
  name = names.name(page, at)
  var phrases = List<TracedPhrase>()
  if name.text.is_empty() and element.role.kind is :cell {
    say_traced(edit phrases, :value, TracedText { text: "blank" })
  }

  say_traced(edit phrases, :name, name)
  say_traced(edit phrases, :role, TracedText { text: role_text(element) })
  say_traced(edit phrases, :value, spoken_value(page, at))
  say_states(edit phrases, page, at)
  say_traced(edit phrases, :description, names.description(page, at))
  phrases
}

// Describes a container, a row, a list item or a cell that's around the cursor. A cell that's one
// item says all this for itself.
internal fn describe_details(page: Page, at: Size) -> List<Phrase> {
  require at < page.elements.size

  claim headers_among(result).size == 0

  role = page.elements[at].role
  if not role.frames_items() or page.readings[at] is :whole { return [] }
  var phrases = List<TracedPhrase>()
  if role.kind is :cell { say_traced(edit phrases, :name, names.given_name(page, at)) }
  say_states(edit phrases, page, at)
  say_traced(edit phrases, :description, names.description(page, at))
  untraced(phrases)
}

// Says what kind of item a word belongs to, if it's more than text.
internal fn describe_role(page: Page, at: Size) -> List<Phrase> {
  require at < page.elements.size

  claim headers_among(result).size == 0

  var phrases = List<Phrase>()
  if page.readings[at] is :whole { say(edit phrases, :role, role_text(page.elements[at])) }
  for span in spans_around(page, at) { say(edit phrases, :role, role_text(page.elements[span])) }
  phrases
}

// A link or a heading that's read as several items is mentioned with each of them.
fn spans_around(page: Page, at: Size) -> List<Size> {
  require at < page.elements.size

  nearest = [page.branches[at].link, page.branches[at].heading].filter_map(span => span)
  nearest.filter(span => page.readings[span] is not :whole)
}

fn role_text(element: Element) -> Text {
  if element.role is :heading and element.level is some(level) { return "heading level {level}" }
  element.role.spoken
}

fn spoken_value(page: Page, at: Size) -> TracedText {
  require at < page.elements.size

  value = names.value(page, at)
  is_blank = value.text.is_empty() and page.elements[at].role is :text_box
  if is_blank { TracedText { text: "blank" } } else { value }
}

fn say_states(edit phrases: List<TracedPhrase>, page: Page, at: Size) {
  require at < page.elements.size

  claim if have_no_header(old phrases) { have_no_header(phrases) }
  claim if trace_every_value(old phrases) { trace_every_value(phrases) }

  element = page.elements[at]
  say_state(edit phrases, checked_text(element.role, element.checked))
  if element.is_expanded is some(is_expanded) {
    say_state(edit phrases, if is_expanded { "expanded" } else { "collapsed" })
  }

  if element.is_selected { say_state(edit phrases, "selected") }
  if element.is_visited { say_state(edit phrases, "visited") }
  if element.is_required { say_state(edit phrases, "required") }
  if element.is_invalid { say_state(edit phrases, "invalid") }
  if element.is_read_only { say_state(edit phrases, "read only") }
  if page.branches[at].is_disabled and element.role.is_operable() {
    say_state(edit phrases, "unavailable")
  }
}

fn say_state(edit phrases: List<TracedPhrase>, text: Str) {
  say_traced(edit phrases, :state, TracedText { text })
}

table checked_text(role: Role, checked: Checked?) -> Str {
  :switch                     | some(:yes)    => "on"
  :switch                     | _             => "off"
  :button                     | some(:yes)    => "pressed"
  :button                     | some(:partly) => "partly pressed"
  :button                     | some(:no)     => "not pressed"
  _                           | some(:yes)    => "checked"
  _                           | some(:partly) => "partly checked"
  _                           | some(:no)     => "not checked"
  :check_box or :radio_button | none          => "not checked"
  _                           | none          => ""
}
