// Keeps the last few announcements, so that the user can hear them again.
import ./names
import ./page { Page }
import ./response { Announcement }
import ./speech { Phrase }

const capacity = 10

// The latest is last. One that's withheld is none, so that the others keep their numbers.
internal type History { kept: List<List<Phrase>?> = [] }
  claim @kept.size <= capacity

internal fn History.new() -> History { History {} }

// Returns the words of the nth most recent announcement, counting from 1.
internal fn History.recall(self, n: Int) -> List<Phrase>? {
  if 1 <= n <= @kept.size { @kept[@kept.size - n] } else { none }
}

internal fn History.add(edit self, announcements: [Announcement]) {
  claim every n: Int {
    @recall(n)
      == if not 1 <= n <= 10 {
        none
      } else if n <= announcements.size {
        some(announcements[announcements.size - n].phrases)
      } else {
        (old self).recall(n - announcements.size)
      }
  }

  @kept.append(announcements.last_items(capacity).map(it => some(it.phrases)))
  if @kept.size > capacity { @kept.remove_range(0, @kept.size - capacity) }
}

// A password may be announced while it's showing, but mustn't be heard once it's masked again.
internal fn History.withhold_passwords(edit self, before: Page, after: Page) {
  claim every n: Int {
    @recall(n) == unless_masked((old self).recall(n), before, after)
  }

  if @kept.is_empty() { return }
  passwords = newly_masked(before, after)
  for edit entry in @kept {
    if entry is some(phrases) and passwords.any(password => gives(phrases, password)) {
      entry = none
    }
  }
}

// Returns what was showing in each field that has become a password box.
fn newly_masked(before: Page, after: Page) -> List<Text> {
  after.elements.filter_map(element => {
    if element.role is not :password_box { return none }
    shown = names.value(before, try before.place_of(element.id))
    if shown.is_empty() { none } else { shown }
  })
}

// A field's value can be part of a name, a header or a description, but always as whole words.
fn gives(phrases: [Phrase], value: Str) -> Bool {
  phrases.any(phrase => " {phrase.text} ".contains(" {value} "))
}

// An update's announcements are the latest, in the order that it lists them. The earlier ones are
// counted on from those, up to the tenth.
internal spec fn History.follows(
  self,
  earlier: History,
  announcements: [Announcement],
  before: Page,
  after: Page,
) -> Bool {
  every n: Int {
    @recall(n)
      == if not 1 <= n <= 10 {
        none
      } else if n <= announcements.size {
        some(announcements[announcements.size - n].phrases)
      } else {
        unless_masked(earlier.recall(n - announcements.size), before, after)
      }
  }
}

spec fn unless_masked(entry: List<Phrase>?, before: Page, after: Page) -> List<Phrase>? {
  phrases = try entry
  has_password = any element in after.elements {
    element.role is :password_box
      and before.place_of(element.id) is some(was)
      and not names.value(before, was).is_empty()
      and gives(phrases, names.value(before, was))
  }

  if has_password { none } else { phrases }
}
