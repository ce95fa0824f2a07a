// Tries the rules about announcements on random pages.
import browse { Element, Reader, Response }
import random
import ./live_model { Listener }
import ./model

test "updates announce just what a plain account says, and nothing when they're repeated" (
  seed: u32,
) {
  var rng = random.new(seed)
  first = live_model.marked_page(edit rng)
  var reader = Reader.new(first), listener = Listener.new(first)
  for _ in 0..6 {
    expect reader.run(model.random_command(edit rng)).announcements.is_empty()
    page = live_model.version_of(edit rng, first)
    response = reader.update(page)
    expect response.announcements == listener.update(page, response.position?.element)
    if rng.below(3) == 0 { expect reader.update(page).announcements.is_empty() }
  }
}

fn unmarked(page: [Element]) -> List<Element> {
  page.map(it => Element { ..it, live: none, is_atomic: false, is_busy: false })
}

test "marks change nothing in any response but its announcements" (seed: u32) {
  var rng = random.new(seed)
  first = live_model.marked_page(edit rng)
  var marked = Reader.new(first), plain = Reader.new(unmarked(first))
  for _ in 0..20 {
    for command in [model.random_command(edit rng), :activate, model.random_command(edit rng)] {
      if rng.below(3) > 0 { expect marked.run(command) == plain.run(command) }
    }

    page = live_model.version_of(edit rng, first)
    expect Response { ..marked.update(page), announcements: [] } == plain.update(unmarked(page))
  }
}

// Makes every password a secret, and every hidden element that no reference leads to.
fn with_secrets(page: [Element]) -> List<Element> {
  referenced = page.flat_map(it => it.labelled_by + it.described_by + it.headers)
  page.map(element => {
    lineage = model.given_lineage(page, element.id)
    hidden = lineage.filter(it => model.is_hidden(page, it.id))
    if lineage[1..].any(it => it.role is :password_box)
        or (not hidden.is_empty() and not hidden.any(it => referenced.has(it.id))) {
      return Element { ..element, text: "secret{element.text}", label: "secret" }
    }

    if element.role is :password_box {
      Element { ..element, text: "secret{element.text}" }
    } else {
      element
    }
  })
}

test "no announcement gives a password or hidden words" (seed: u32) {
  var rng = random.new(seed)
  first = live_model.marked_page(edit rng)
  var reader = Reader.new(with_secrets(first))
  for _ in 0..4 {
    expect not reader.update(with_secrets(live_model.version_of(edit rng, first)))
      .speech()
      .contains("secret")
  }
}
