// A tiny toolkit with one page. It presses the keys that it's given as arguments, or else takes a
// tour, and prints what a user would hear.
import browse { Command, Element, Reader }

const tour: List<Text> = [
  "down", "w", "t", "cell-down", "cell-right", "cell-right", "cell-down", "f", "b", "enter", "up",
  "enter", "B", "o", "escape", "b", "enter", "h", "H",
]

const name_box = 40
const book_button = 41

data App { name: Text = "", status: Text = "", is_booked: Bool = false }

fn App.elements(self) -> List<Element> {
  var page: List<Element> = [
    Element { id: 1, role: :heading, level: 1, text: "Night trains" },
    Element { id: 2, role: :table, label: "Fares" },
    Element { id: 10, parent: 2, role: :row },
    Element { id: 11, parent: 10, role: :column_header, text: "To" },
    Element { id: 12, parent: 10, role: :column_header, text: "Seat" },
    Element { id: 13, parent: 10, role: :column_header, text: "Bed" },
    Element { id: 20, parent: 2, role: :row },
    Element { id: 21, parent: 20, role: :row_header, text: "Vienna" },
    Element { id: 22, parent: 20, role: :cell, text: "€39" },
    Element { id: 23, parent: 20, role: :cell, text: "€89" },
    Element { id: 30, parent: 2, role: :row },
    Element { id: 31, parent: 30, role: :row_header, text: "Rome" },
    Element { id: 32, parent: 30, role: :cell, text: "€49" },
    Element { id: 33, parent: 30, role: :cell, text: "€109" },
    Element { id: 3, role: :form, label: "Booking", is_hidden: @is_booked },
    Element { id: 4, parent: 3, role: :text, text: "Your name", is_hidden: true },
    Element { id: name_box, parent: 3, role: :text_box, labelled_by: [4], text: @name },
    Element { id: book_button, parent: 3, role: :button, text: "Book" },
    Element { id: 42, parent: 3, role: :text, text: @status, live: :polite },
  ]

  if @is_booked {
    page.push(Element { id: 5, role: :paragraph, text: "Booked for {@name}" })
  }

  page
}

table command_for(key: Str) -> Command? {
  "down"       => :next
  "up"         => :previous
  "w"          => :next_word
  "W"          => :previous_word
  "h"          => :next_of(:heading)
  "H"          => :previous_of(:heading)
  "t"          => :next_of(:table)
  "f"          => :next_of(:field)
  "b"          => :next_of(:button)
  "cell-up"    => :cell(:up)
  "cell-down"  => :cell(:down)
  "cell-left"  => :cell(:left)
  "cell-right" => :cell(:right)
  "enter"      => :activate
  "escape"     => :stop_editing
  "alt-r"      => :recall(1)
  else         => none
}

// Returns what to say. Whenever the app changes, the reader is given its elements again.
fn press(edit app: App, edit reader: Reader, key: Str) -> Text {
  // Escape never goes to the control, so that the user can always get out of it. Nor does Alt-R, so
  // that they can hear an error again while they put it right.
  if reader.keys_go_to() == name_box and key != "escape" and key != "alt-r" {
    app.name.add(key)
    return reader.update(app.elements()).speech()
  }

  response = reader.run(command_for(key) else return "no such key")
  if response.action != :click(book_button) { return response.speech() }
  if app.name.is_empty() { app.status = "Enter your name first" } else { app.is_booked = true }
  reader.update(app.elements()).speech()
}

fn main() {
  var app = App {}
  var reader = Reader.new(app.elements())
  given: List<Text> = Env.args().map(arg => "{arg}")
  for key in if given.is_empty() { tour } else { given } {
    Console.print("{key.pad_end(12)}{press(edit app, edit reader, key)}".trim_end())
  }
}
