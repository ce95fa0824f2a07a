// Tries the rules about recalling on random pages.
import browse { Element, Phrase, Reader, Role }
import random
import ./live_model
import ./model

// A field's value is the name that it would have if it were named by what it shows.
fn value_of(page: [Element], field: Element) -> Text {
  role: Role = if field.role is :progress_bar { :image } else { :button }
  named = Element { ..field, role, label: "", labelled_by: [] }
  reader = Reader.new(page.map(it => if it.id == field.id { named } else { it }))
  reader.name_of(field.id) else panic("it's on the page")
}

fn is_password_box(page: [Element], id: Int) -> Bool {
  page.any(it => it.id == id)
    and model.given_lineage(page, id).last_where(it => it.role is :password_box)?.id == id
}

fn masked_values(before: [Element], after: [Element]) -> List<Text> {
  before
    .filter(it => it.role is :text_box | :combo_box | :spin_button | :slider | :progress_bar)
    .filter(it => is_password_box(after, it.id))
    .map(it => value_of(before, it))
}

fn has_words_of(phrase: Phrase, value: Str) -> Bool {
  (said, wanted) = (phrase.text.words().list(), value.words().list())
  not wanted.is_empty() and any at in 0..said.size { said[at..].first_items(wanted.size) == wanted }
}

test "a recall gives just what the updates listed, unless it has a password that's been masked" (
  seed: u32,
) {
  var rng = random.new(seed)
  first = live_model.marked_page(edit rng)
  var page = first, reader = Reader.new(first), announced = List<List<Phrase>?>()
  for _ in 0..20 {
    latest_first = announced.reversed().first_items(10)
    for n in 0..=11 {
      response = reader.run(:recall(n))
      expect response.announcements.is_empty() and response.outline == reader.position()?.element
      if latest_first.get(n - 1) is some(some(phrases)) {
        expect response.phrases == phrases and response.obstacle is none
      } else {
        expect response.speech() == "no announcement" and response.obstacle == :no_announcement
      }
    }

    _ = reader.run(model.random_command(edit rng))
    var next = live_model.version_of(edit rng, first)
    for edit element in next {
      if element.role is :text_box and rng.below(8) == 0 { element.role = :password_box }
    }

    for value in masked_values(page, next) {
      for edit entry in announced {
        if entry is some(phrases) and phrases.any(it => has_words_of(it, value)) { entry = none }
      }
    }

    for announcement in reader.update(next).announcements { announced.push(announcement.phrases) }
    page = next
  }
}

test "recalling makes no difference to any other response" (seed: u32) {
  var rng = random.new(seed)
  first = live_model.marked_page(edit rng)
  var asker = Reader.new(first), other = Reader.new(first)
  for _ in 0..20 {
    for command in [model.random_command(edit rng), :activate, model.random_command(edit rng)] {
      if rng.below(3) > 0 { expect asker.run(command) == other.run(command) }
      recalled = asker.run(:recall(rng.below(4)))
      expect recalled.position == other.position() and recalled.keys_go_to == other.keys_go_to()
      expect recalled.action is none
    }

    page = live_model.version_of(edit rng, first)
    expect asker.update(page) == other.update(page)
  }
}
