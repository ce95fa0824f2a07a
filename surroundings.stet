// Says what's changed around the cursor, by comparing where it was with where it is.
import ./element { Id, Role }
import ./names
import ./page { Page }
import ./speech { Phrase, say }

// A container that the cursor is inside. It's compared by id, so that it can be compared with one
// from before an update.
internal data Frame { place: Size, id: Id, role: Role }

// Returns the containers around an item, outermost first.
internal fn frames_around(page: Page, item: Size) -> List<Frame> {
  var frames = List<Frame>(), next: Size? = item
  while next is some(place) {
    element = page.elements[place]
    if element.role.kind is :container | :landmark {
      frames.push(Frame { place, id: element.id, role: element.role })
    }

    next = page.branches[place].parent
  }

  frames.reverse()
  frames
}

// `after` belongs to `page`, while `before` may belong to an earlier one.
internal fn describe_change(page: Page, before: [Frame], after: [Frame]) -> List<Phrase> {
  kept = count_kept(before, after)
  var phrases = List<Phrase>()
  for frame in reverse before[kept..] { say(edit phrases, :left, "out of {frame.role.spoken}") }
  for frame in after[kept..] { say(edit phrases, :entered, container_text(page, frame)) }
  phrases
}

// Counts the outer frames that the cursor has stayed inside.
fn count_kept(before: [Frame], after: [Frame]) -> Size {
  for depth, frame in before {
    other = after.get(depth) else return depth
    if other.id != frame.id or other.role != frame.role { return depth }
  }

  before.size
}

fn container_text(page: Page, frame: Frame) -> Text {
  name = names.given_name(page, frame.place)
  title: Text = if name.is_empty() { frame.role.spoken } else { "{name} {frame.role.spoken}" }
  if frame.role is not :list { return title }
  "{title} with {count_list_items(page, frame.place).with_noun("item", "items")}"
}

// Counts a list's exposed entries, without those of the lists inside it.
fn count_list_items(page: Page, list: Size) -> Int {
  var count = 0, at = list + 1
  while at < page.branches[list].end {
    role = page.elements[at].role
    if role is :list_item and not page.branches[at].is_hidden { count += 1 }
    at = if role is :list_item | :list { page.branches[at].end } else { at + 1 }
  }

  count
}
