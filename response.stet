// What a toolkit gets back from each command or update.
import ./element { Id }
import ./speech { Phrase }

// Why a command couldn't be carried out.
pub table Obstacle    | spoken: Str {
  start_of_page       | "start of page"
  end_of_page         | "end of page"
  none_ahead          | "no more below"
  none_behind         | "no more above"
  not_exposed         | "nothing to read"
  not_in_cell         | "not in a table cell"
  edge_of_table       | "edge of table"
  nothing_to_activate | "nothing to activate"
  unavailable         | "unavailable"
  read_only           | "read only"
  empty_page          | "empty page"
  no_announcement     | "no announcement"
}

// `word` counts the item's words from 0, and is none while the cursor is on all of the item.
pub data Position { element: Id, word: Size? = none }

// What the toolkit should do to an element.
pub type Action = click(Id) | focus(Id)

// A toolkit can interrupt its speech for an urgent announcement, and queue a polite one.
pub type Urgency = urgent | polite

// What's new in one live region.
pub data Announcement { region: Id, urgency: Urgency, phrases: List<Phrase> }

pub data Response {
  phrases: List<Phrase>,
  outline: Id?,         // The element to draw a box around.
  position: Position?,  // This is none before the first move, and on a page with no items.
  keys_go_to: Id?,      // The control that's being edited. If it's none, keys are for browsing.
  action: Action? = none,
  obstacle: Obstacle? = none,
  announcements: List<Announcement> = [],  // Only an update has any. The urgent ones are first.
}

// Joins all that there is to say, for a synthesizer that takes one string.
pub fn Response.speech(self) -> Text {
  (@announced(:urgent) + @phrases + @announced(:polite)).map(phrase => phrase.text).join(", ")
}

fn Response.announced(self, urgency: Urgency) -> List<Phrase> {
  @announcements.filter(it => it.urgency == urgency).flat_map(it => it.phrases)
}
