// Tries the rules about announcements on random pages.
import browse { Element, Live, Reader, Response }
import random
import ./live_model { Announcer }
import ./model

test "updates announce just what a plain account says, and nothing when they're repeated" (
  seed: u32,
) {
  var rng = random.new(seed)
  first = live_model.marked_page(edit rng)
  var reader = Reader.new(first), announcer = Announcer.new(first)
  for _ in 0..6 {
    expect reader.run(model.random_command(edit rng)).announcements.is_empty()
    page = live_model.version_of(edit rng, first)
    response = reader.update(page)
    expect response.announcements == announcer.update(page, response.position?.element)
    if rng.below(3) == 0 { expect reader.update(page).announcements.is_empty() }
  }
}

fn unmarked(page: [Element]) -> List<Element> {
  page.map(it => Element { ..it, live: none, is_atomic: false, is_busy: false })
}

test "marks change nothing in any response but its announcements" (seed: u32) {
  var rng = random.new(seed)
  first = live_model.marked_page(edit rng)
  var marked = Reader.new(first), plain = Reader.new(unmarked(first))
  for _ in 0..20 {
    for command in [model.random_command(edit rng), :activate, model.random_command(edit rng)] {
      if rng.below(3) > 0 { expect marked.run(command) == plain.run(command) }
    }

    page = live_model.version_of(edit rng, first)
    expect Response { ..marked.update(page), announcements: [] } == plain.update(unmarked(page))
  }
}

// Makes every password a secret, and every hidden element that no reference leads to.
fn with_secrets(page: [Element]) -> List<Element> {
  page.map(element => {
    lineage = model.given_lineage(page, element.id)
    if lineage[1..].any(it => it.role is :password_box)
        or model.is_hidden_and_unreferenced(page, element.id) {
      return Element { ..element, text: "secret{element.text}", label: "secret" }
    }

    if element.role is :password_box {
      Element { ..element, text: "secret{element.text}" }
    } else {
      element
    }
  })
}

test "no announcement gives a password or hidden words" (seed: u32) {
  var rng = random.new(seed)
  first = live_model.marked_page(edit rng)
  var reader = Reader.new(with_secrets(first))
  for _ in 0..4 {
    expect not reader.update(with_secrets(live_model.version_of(edit rng, first)))
      .speech()
      .contains("secret")
  }
}

// Without labels, nothing stands in for a text's words.
fn unlabelled(page: [Element]) -> List<Element> {
  page.map(it => Element { ..it, label: "", labelled_by: [] })
}

fn with_first_child(page: [Element], child: Element) -> List<Element> {
  page.flat_map(it => if it.id == child.parent { [it, child] } else { [it] })
}

// These two know nothing of regions, so they can't share a mistake in the rules for those.
test "a live text's new words are announced once, however the page changes around it" (seed: u32) {
  var rng = random.new(seed)
  first = model.random_page(edit rng)
  for _ in 0..4 {
    before = unlabelled(model.changed_page(edit rng, first))
    after = unlabelled(model.changed_page(edit rng, first))
    for parent in after.map(it => it.id).filter(id => before.any(it => it.id == id)) {
      is_exposed = not model.is_hidden(before, parent) and not model.is_hidden(after, parent)
      is_masked = model.given_lineage(after, parent).any(it => it.role is :password_box)
      status = Element { id: 1000, parent, role: :text, text: "fresh", live: :polite }
      text = model.pick<Text>(edit rng, ["", "stale"])
      var reader = Reader.new(with_first_child(before, Element { ..status, text }))
      response = reader.update(with_first_child(after, status))
      if is_exposed and not is_masked {
        expect response.announcements.size == 1 and response.speech().contains("fresh")
      } else {
        expect not response.speech().contains("fresh")
      }
    }
  }
}

test "clearing a live text never announces a cell without words" (seed: u32) {
  var rng = random.new(seed)
  page = model.random_page(edit rng)
  for parent in page.map(it => it.id) {
    live = model.pick<Live>(edit rng, [:polite, :urgent])
    cleared = Element { id: 1000, parent, role: :text, live, is_atomic: rng.below(2) == 0 }
    var reader = Reader.new(with_first_child(page, Element { ..cleared, text: "Too high" }))
    for announcement in reader.update(with_first_child(page, cleared)).announcements {
      role = model.lineage(page, announcement.region)[0].role
      expect not model.cells.has(role) or reader.name_of(announcement.region) != ""
    }
  }
}
