import browse { Command, Element, Reader }
import ./helpers { hear }

fn form() -> Reader {
  Reader.new([
    Element { id: 1, role: :dialog },
    Element { id: 2, parent: 1, role: :text_box, label: "To" },
    Element { id: 3, parent: 2, role: :text, text: "York" },
    Element { id: 4, parent: 1, role: :slider, label: "Seats", text: "2" },
    Element { id: 5, role: :text_box, is_read_only: true },
    Element { id: 6, role: :generic, is_disabled: true },
    Element { id: 7, parent: 6, role: :text_box },
    Element { id: 8, parent: 6, role: :button },
    Element { id: 9, role: :text_box, is_hidden: true },
    Element { id: 10, role: :check_box },
    Element { id: 11, role: :link },
    Element { id: 12, parent: 11, role: :heading, text: "Offers" },
    Element { id: 13, role: :text, text: "Thanks" },
  ])
}

test "reading past a field leaves the keys alone" {
  var reader = form()
  for _ in 0..12 { expect reader.run(:next).keys_go_to is none }
}

test "activating a field gives it the keys, until the user takes them back" {
  var reader = form()
  _ = reader.run(:next)
  response = reader.run(:activate)
  expect response.speech() == "editing"
    and response.keys_go_to == 2
    and response.action == :focus(2)
  expect hear(edit reader, [:focus(2), :repeat]) == ["", "To, text box, York"]
  expect reader.keys_go_to() == 2
  expect hear(edit reader, [:stop_editing, :stop_editing]) == ["browsing", ""]
  expect reader.keys_go_to() is none and reader.position()?.element == 2
}

test "the keys follow the focus from field to field" {
  var reader = form()
  expect hear(edit reader, [:focus(3), :focus(4), :focus(10)]) == [
    "dialog, To, text box, York, editing",
    "Seats, slider, 2, editing",
    "out of dialog, check box, not checked, browsing",
  ]
}

test "focus on anything but an editable control takes the keys back" {
  var reader = form()
  _ = reader.run(:focus(4))
  expect reader.run(:focus(each(1, 5, 7, 9, 10, 99))).keys_go_to is none
}

test "a move takes the keys back" {
  var reader = form()
  _ = reader.run(:focus(2))
  command: Command = each(:next, :next_word, :first, :next_of(:field), :go_to(4))
  response = reader.run(command)
  expect response.keys_go_to is none and response.speech().ends_with("browsing")
}

test "activating clicks a control, or the link around the cursor" {
  var reader = form()
  _ = reader.run(:go_to(10))
  expect reader.run(:activate).action == :click(10)
  _ = reader.run(:go_to(12))
  expect reader.run(:activate).action == :click(11)
}

test "what can't be activated says why" {
  (id, reason) =
    each((5, "read only"), (7, "unavailable"), (8, "unavailable"), (13, "nothing to activate"))
  var reader = form()
  _ = reader.run(:go_to(id))
  response = reader.run(:activate)
  expect response.speech() == reason and response.action is none and response.keys_go_to is none
}
