// Keeps the last few announcements, so that the user can hear them again.
import ./response { Announcement }
import ./speech { Phrase }

const capacity = 10

// The latest is last.
internal type History { kept: List<List<Phrase>> = [] }

internal fn History.new() -> History { History {} }

// Returns the words of the nth most recent announcement, counting from 1.
internal fn History.recall(self, n: Int) -> List<Phrase>? {
  if 1 <= n <= @kept.size { @kept[@kept.size - n] } else { none }
}

internal fn History.add(edit self, announcements: [Announcement]) {
  @kept.append(announcements.last_items(capacity).map(it => it.phrases))
  if @kept.size > capacity { @kept.remove_range(0, @kept.size - capacity) }
}
