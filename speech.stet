// Puts items into words.
//
// Speech is always a list of phrases, which `say` adds to. What may be announced may also be
// recalled, so there the list is kept in a TracedSpeech, and the page's own words go through
// `quote`.
part speech_promises

import ./element { Checked, Element, Id, Role }
import ./names { TracedText }
import ./page { Page }

// A toolkit can use this to choose a voice, or to leave out what its user doesn't want to hear.
pub type PhraseKind =
  | left        // A container that the cursor has left.
  | entered     // One that it has come into, or that's spoken again as if it had.
  | coordinate  // The number of a row or a column.
  | header
  | word
  | name
  | role
  | value
  | state
  | description
  | notice  // The reader's own words, such as "end of page" or "3 more".

pub data Phrase { kind: PhraseKind, text: Text }

// Returns true for the page's own words, and false for what's said about them.
internal fn Phrase.is_content(self) -> Bool { @kind is :name | :value | :word }

// Adds a phrase, unless there's nothing to say.
internal fn say(edit phrases: List<Phrase>, kind: PhraseKind, take text: Text) {
  claim headers_among(phrases)
    == if kind is :header and not (old text).is_empty() {
      headers_among(old phrases) + [Phrase { kind, text: old text }]
    } else {
      headers_among(old phrases)
    }

  if not text.is_empty() { phrases.push(Phrase { kind, text }) }
}

// Some phrases, and the positions of those that took words from a field. To tell whether two things
// sound the same, compare just their phrases.
internal data TracedSpeech { phrases: List<Phrase> = [], from_fields: List<Size> = [] }

// Says a name, a value or a description, and notes whether it's from a field.
internal fn TracedSpeech.quote(edit self, kind: PhraseKind, take traced: TracedText) {
  proved require @is_valid()

  claim @is_valid() and @traces() == (old self).traces() + saying(kind, old traced)

  TracedText { text, is_from_field } = take traced
  if is_from_field and not text.is_empty() { @from_fields.push(@phrases.size) }
  say(edit @phrases, kind, text)
}

internal fn TracedSpeech.append(edit self, take other: TracedSpeech) {
  proved require @is_valid() and other.is_valid()

  claim @is_valid() and @traces() == (old self).traces() + (old other).traces()

  for at in other.from_fields { @from_fields.push(@phrases.size + at) }
  @phrases.append(other.phrases)
}

internal fn TracedSpeech.without_fields(self) -> List<Phrase> {
  claim result == @traces().filter(it => not it.1).map(it => it.0)

  left_out = Set.of(@from_fields)
  var kept = List<Phrase>()
  for at, phrase in @phrases {
    if not left_out.has(at) { kept.push(phrase) }
  }

  kept
}

// Describes an item as the cursor reads it, with any link or heading that it's one item of.
internal fn describe_item(page: Page, at: Size) -> TracedSpeech {
  require at < page.elements.size

  claim result.is_valid() and headers_among(result.phrases).size == 0
  claim if page.elements[at].role.kind is :field { result.traces_every_value() }

  var said = TracedSpeech {}
  if page.readings[at] is :whole {
    said = describe_element(page, at)
  } else {
    said.quote(:name, names.own_text(page, at))
  }

  for span in spans_around(page, at) {
    said.quote(:name, names.given_name(page, span))
    say(edit said.phrases, :role, role_text(page.elements[span]))
    say_states(edit said.phrases, page, span)
  }

  said
}

// Describes an element as one thing, whatever is inside it.
internal fn describe_element(page: Page, at: Size) -> TracedSpeech {
  require at < page.elements.size

  claim result.is_valid() and headers_among(result.phrases).size == 0
  claim if page.elements[at].role.kind is :field { result.traces_every_value() }

  element = page.elements[at]
  name = names.name(page, at)
  var said = TracedSpeech {}
  if name.text.is_empty() and element.role.kind is :cell { say(edit said.phrases, :value, "blank") }
  said.quote(:name, name)
  say(edit said.phrases, :role, role_text(element))

  value = names.value(page, at)
  if value.text.is_empty() and element.role is :text_box { say(edit said.phrases, :value, "blank") }
  said.quote(:value, value)
  say_states(edit said.phrases, page, at)
  said.quote(:description, names.description(page, at))
  said
}

// Describes a container, a row, a list item or a cell that's around the cursor. A cell that's one
// item says all this for itself.
internal fn describe_details(page: Page, at: Size) -> List<Phrase> {
  require at < page.elements.size

  claim headers_among(result).size == 0

  role = page.elements[at].role
  if not role.frames_items() or page.readings[at] is :whole { return [] }
  var phrases = List<Phrase>()
  if role.kind is :cell { say(edit phrases, :name, names.given_name(page, at).text) }
  say_states(edit phrases, page, at)
  say(edit phrases, :description, names.description(page, at).text)
  phrases
}

// Says what kind of item a word belongs to, if it's more than text.
internal fn describe_role(page: Page, at: Size) -> List<Phrase> {
  require at < page.elements.size

  claim headers_among(result).size == 0

  var phrases = List<Phrase>()
  if page.readings[at] is :whole { say(edit phrases, :role, role_text(page.elements[at])) }
  for span in spans_around(page, at) { say(edit phrases, :role, role_text(page.elements[span])) }
  phrases
}

// A link or a heading that's read as several items is mentioned with each of them.
fn spans_around(page: Page, at: Size) -> List<Size> {
  require at < page.elements.size

  nearest = [page.branches[at].link, page.branches[at].heading].filter_map(span => span)
  nearest.filter(span => page.readings[span] is not :whole)
}

fn role_text(element: Element) -> Text {
  if element.role is :heading and element.level is some(level) { return "heading level {level}" }
  element.role.spoken
}

fn say_states(edit phrases: List<Phrase>, page: Page, at: Size) {
  require at < page.elements.size

  claim headers_among(phrases) == headers_among(old phrases)
  claim phrases.size >= (old phrases).size and every index, phrase in phrases {
    if index < (old phrases).size { phrase == (old phrases)[index] } else { phrase.kind is :state }
  }

  element = page.elements[at]
  say(edit phrases, :state, checked_text(element.role, element.checked))
  if element.is_expanded is some(is_expanded) {
    say(edit phrases, :state, if is_expanded { "expanded" } else { "collapsed" })
  }

  if element.is_selected { say(edit phrases, :state, "selected") }
  if element.is_visited { say(edit phrases, :state, "visited") }
  if element.is_required { say(edit phrases, :state, "required") }
  if element.is_invalid { say(edit phrases, :state, "invalid") }
  if element.is_read_only { say(edit phrases, :state, "read only") }
  if page.branches[at].is_disabled and element.role.is_operable() {
    say(edit phrases, :state, "unavailable")
  }
}

table checked_text(role: Role, checked: Checked?) -> Str {
  :switch                     | some(:yes)    => "on"
  :switch                     | _             => "off"
  :button                     | some(:yes)    => "pressed"
  :button                     | some(:partly) => "partly pressed"
  :button                     | some(:no)     => "not pressed"
  _                           | some(:yes)    => "checked"
  _                           | some(:partly) => "partly checked"
  _                           | some(:no)     => "not checked"
  :check_box or :radio_button | none          => "not checked"
  _                           | none          => ""
}
