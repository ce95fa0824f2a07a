// Tries the rules about recalling on random pages.
import browse { Element, Phrase, Reader, Role }
import random
import ./live_model
import ./model

// Puts "secret" in all the words that a field can supply, and in no others. A field's part may get
// its words by reference, so it refers to an element that nothing else does.
fn with_secret_fields(edit rng: random.Rng, given: [Element]) -> List<Element> {
  elsewhere = Element { id: 1000, role: :text, text: "secret", is_hidden: true }
  page = given.map(it => if it.role is :text_box | :password_box | :check_box {
    Element {
      ..it,
      role: model.pick<Role>(edit rng, [it.role, :text_box, :text_box, :password_box]),
    }
  } else {
    it
  })

  [elsewhere] + page.map(element => {
    text = as_secret(element.text)
    if model.lineage(page, element.id)[1..].any(it => model.fields.has(it.role)) {
      return Element {
        ..element,
        text,
        label: as_secret(element.label),
        labelled_by: element.labelled_by.map(_ => elsewhere.id),
      }
    }

    if model.fields.has(element.role) { Element { ..element, text } } else { element }
  })
}

fn as_secret(text: Str) -> Text {
  if text.is_blank() { text } else { "secret {text}" }
}

test "a recall gives all that an update listed, but for the phrases with a field's words" (
  seed: u32,
) {
  var rng = random.new(seed)
  first = live_model.marked_page(edit rng)
  var reader = Reader.new(with_secret_fields(edit rng, first)), kept = List<List<Phrase>>()
  for _ in 0..20 {
    latest_first = kept.reversed().first_items(10)
    for n in 0..=11 {
      response = reader.run(:recall(n))
      expect not response.speech().contains("secret")
      expect response.announcements.is_empty() and response.outline == reader.position()?.element
      if latest_first.get(n - 1) is some(phrases) and not phrases.is_empty() {
        expect response.phrases == phrases and response.obstacle is none
      } else {
        expect response.speech() == "no announcement" and response.obstacle == :no_announcement
      }
    }

    _ = reader.run(model.random_command(edit rng))
    next = live_model.version_of(edit rng, first)
    for announcement in reader.update(with_secret_fields(edit rng, next)).announcements {
      kept.push(announcement.phrases.filter(it => not it.text.contains("secret")))
    }
  }
}

test "recalling makes no difference to any other response" (seed: u32) {
  var rng = random.new(seed)
  first = live_model.marked_page(edit rng)
  var asker = Reader.new(first), other = Reader.new(first)
  for _ in 0..20 {
    for command in [model.random_command(edit rng), :activate, model.random_command(edit rng)] {
      if rng.below(3) > 0 { expect asker.run(command) == other.run(command) }
      recalled = asker.run(:recall(rng.below(4)))
      expect recalled.position == other.position() and recalled.keys_go_to == other.keys_go_to()
      expect recalled.action is none
    }

    page = live_model.version_of(edit rng, first)
    expect asker.update(page) == other.update(page)
  }
}
