// Keeps the last few announcements, so that the user can hear them again. Nothing tells which field
// is showing a password, so no phrase that came from a field is kept.
import ./announcing { Draft }
import ./speech { Phrase }

const capacity = 10

// The latest is last. One with no phrases left is none, so that the others keep their numbers.
internal type History { kept: List<List<Phrase>?> = [] }
  claim @kept.size <= capacity

internal fn History.new() -> History { History {} }

// Returns the words of the nth most recent announcement, counting from 1.
internal fn History.recall(self, n: Int) -> List<Phrase>? {
  if 1 <= n <= @kept.size { @kept[@kept.size - n] } else { none }
}

internal fn History.add(edit self, drafts: [Draft]) {
  claim @follows(old self, drafts)

  @kept.append(drafts.last_items(capacity).map(recallable))
  if @kept.size > capacity { @kept.remove_range(0, @kept.size - capacity) }
}

fn recallable(draft: Draft) -> List<Phrase>? {
  claim is_kept_of(result, draft)

  phrases = draft.said.without_fields()
  if phrases.is_empty() { none } else { phrases }
}

// An update's announcements are the latest, in the order that it lists them. The earlier ones are
// counted on from those, up to the tenth.
internal spec fn History.follows(self, earlier: History, drafts: [Draft]) -> Bool {
  every n: Int {
    if not 1 <= n <= 10 {
      @recall(n) is none
    } else if n <= drafts.size {
      is_kept_of(@recall(n), drafts[drafts.size - n])
    } else {
      @recall(n) == earlier.recall(n - drafts.size)
    }
  }
}

spec fn is_kept_of(entry: List<Phrase>?, draft: Draft) -> Bool {
  others = draft.said.traces().filter(it => not it.1).map(it => it.0)
  if entry is some(phrases) { phrases == others and others.size > 0 } else { others.size == 0 }
}
