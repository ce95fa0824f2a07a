import browse { Element, Position, Reader }
import ./helpers { hear, read_all }

fn two_items() -> Reader {
  Reader.new([
    Element { id: 7, role: :heading, level: 1, text: "Trains" },
    Element { id: 8, role: :text, text: "Secret", is_hidden: true },
    Element { id: 9, role: :link, text: "Buy" },
  ])
}

test "the cursor stops at each end of the page" {
  var reader = two_items()
  expect hear(edit reader, [:previous, :repeat, :next, :previous, :next, :next, :repeat]) == [
    "start of page",
    "start of page",
    "Trains, heading level 1",
    "start of page",
    "Buy, link",
    "end of page",
    "Buy, link",
  ]
}

test "a response says where the cursor is, even if it couldn't move" {
  var reader = two_items()
  expect reader.position() is none
  expect reader.run(:last).outline == 9
  refused = reader.run(:next)
  expect refused.obstacle == :end_of_page and refused.outline == 9
  expect reader.run(:first).position == Position { element: 7 }
}

test "an empty page has nowhere to go" {
  var reader = Reader.new([])
  expect hear(edit reader, [:first, :last, :next]) == ["empty page", "empty page", "end of page"]
  expect reader.position() is none
}

test "any element's name can be asked for" {
  expect two_items().name_of(8) == "Secret" and two_items().name_of(1) is none
}

test "each part of a description is a phrase of its own kind" {
  var reader = Reader.new([
    Element {
      id: 1,
      role: :text_box,
      label: "Zip",
      text: "12",
      is_invalid: true,
      described_by: [2],
    },
    Element { id: 2, role: :text, text: "Too short" },
  ])

  response = reader.run(:next)
  expect response.speech() == "Zip, text box, 12, invalid, Too short"
  expect response.phrases.map(phrase => phrase.kind) == [:name, :role, :value, :state, :description]
}

test "states are spoken in the words that suit the role" {
  expect read_all([
    Element { id: 1, role: :check_box, text: "Meal" },
    Element { id: 2, role: :check_box, text: "All", checked: :partly },
    Element { id: 3, role: :switch, text: "Sound", checked: :yes },
    Element { id: 4, role: :button, text: "Bold", checked: :no },
    Element { id: 5, role: :combo_box, label: "Seat", text: "Aisle", is_expanded: false },
    Element { id: 6, role: :text_box, label: "Name", is_required: true, is_read_only: true },
    Element { id: 7, role: :password_box, label: "PIN", text: "1234" },
    Element { id: 8, role: :tab, text: "Fares", is_selected: true },
    Element { id: 9, role: :cell },
  ])
    == [
      "Meal, check box, not checked",
      "All, check box, partly checked",
      "Sound, switch, on",
      "Bold, button, not pressed",
      "Seat, combo box, Aisle, collapsed",
      "Name, text box, blank, required, read only",
      "PIN, password box",
      "Fares, tab, selected",
      "blank",
    ]
}

test "a control inside something disabled is unavailable" {
  expect read_all([
    Element { id: 1, role: :generic, is_disabled: true },
    Element { id: 2, parent: 1, role: :image, label: "Card" },
    Element { id: 3, parent: 1, role: :button, text: "Pay" },
  ]) == ["Card, image", "Pay, button, unavailable"]
}

test "each item inside a heading or a link mentions it" {
  expect read_all([
    Element { id: 1, role: :heading, level: 2, text: "About" },
    Element { id: 2, parent: 1, role: :link, text: "trains" },
    Element { id: 3, role: :link, is_visited: true },
    Element { id: 4, parent: 3, role: :heading, text: "Sleepers" },
    Element { id: 5, parent: 3, role: :text, text: "From $40" },
  ])
    == [
      "About, heading level 2",
      "trains, link, heading level 2",
      "Sleepers, heading, link, visited",
      "From $40, link, visited",
    ]
}

test "a button that stays down is pressed, and a menu item is checked" {
  expect read_all([
    Element { id: 1, role: :button, checked: :yes, is_expanded: true },
    Element { id: 2, role: :button, checked: :partly },
    Element { id: 3, role: :menu_item, checked: :no },
  ]) == ["button, pressed, expanded", "button, partly pressed", "menu item, not checked"]
}
