import browse { Element, Position, Reader }
import ./helpers { hear }

fn form() -> Reader {
  Reader.new([
    Element { id: 1, role: :link, text: "Buy now" },
    Element { id: 2, role: :form },
    Element { id: 3, parent: 2, role: :button },
    Element { id: 4, parent: 2, role: :text_box, label: "To", text: "New York" },
    Element { id: 5, role: :password_box, label: "PIN", text: "12 34" },
  ])
}

test "words run on from one item to the next" {
  var reader = form()
  expect hear(edit reader, List.filled(8, :next_word)) == [
    "Buy, link",
    "now",
    "form, button",
    "To, text box",
    "New",
    "York",
    "out of form, PIN, password box",
    "end of page",
  ]
  expect hear(edit reader, List.filled(7, :previous_word)) == [
    "form, York, text box",
    "New",
    "To",
    "button",
    "out of form, now, link",
    "Buy",
    "start of page",
  ]
}

test "from a whole item, the next word is its first" {
  var reader = form()
  _ = reader.run(:go_to(4))
  expect reader.run(:next_word).position == Position { element: 4, word: 0 }
  expect reader.run(:next_word).position == Position { element: 4, word: 1 }
  expect reader.run(:next).position == Position { element: 5, word: none }
}
