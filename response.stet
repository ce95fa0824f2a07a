// What a toolkit gets back from each command or update.
import ./element { Id }
import ./speech { Phrase }

// Why a command couldn't be carried out.
pub table Obstacle    | spoken: Str {
  start_of_page       | "start of page"
  end_of_page         | "end of page"
  none_ahead          | "no more below"
  none_behind         | "no more above"
  not_exposed         | "nothing to read"
  not_in_cell         | "not in a table cell"
  edge_of_table       | "edge of table"
  nothing_to_activate | "nothing to activate"
  unavailable         | "unavailable"
  read_only           | "read only"
  empty_page          | "empty page"
}

// `word` counts the item's words from 0, and is none while the cursor is on all of the item.
pub data Position { element: Id, word: Size? = none }

// What the toolkit should do to an element.
pub type Action = click(Id) | focus(Id)

pub data Response {
  phrases: List<Phrase>,
  outline: Id?,         // The element to draw a box around.
  position: Position?,  // This is none before the first move, and on a page with no items.
  keys_go_to: Id?,      // The control that's being edited. If it's none, keys are for browsing.
  action: Action? = none,
  obstacle: Obstacle? = none,
}

// Joins the phrases, for a synthesizer that takes one string.
pub fn Response.speech(self) -> Text { @phrases.map(phrase => phrase.text).join(", ") }
