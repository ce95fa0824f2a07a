import ./element { Element }

// Returns the name of the first element.
fn first_name(elements: [Element]) -> Text { name(Page.new(copy elements), 0).text }

test "references come before a label, and a label before the text" {
  button = Element { id: 1, role: :button, text: " Save\n now " }
  other = Element { id: 2, role: :text, text: "Keep" }
  expect first_name([button]) == "Save now"
  expect first_name([Element { ..button, label: "Store" }]) == "Store"
  expect first_name([Element { ..button, label: "Store", labelled_by: [2] }, other]) == "Keep"
}

test "a reference to something that's gone or blank is passed over" {
  button = Element { id: 1, role: :button, label: "Store", labelled_by: [9, 2] }
  expect first_name([button, Element { id: 2, role: :text, text: " " }]) == "Store"
  expect first_name([button, Element { id: 2, role: :text, text: "Keep" }]) == "Keep"
}

test "a name is gathered from visible children, by their names" {
  expect first_name([
    Element { id: 1, role: :link, text: "Go" },
    Element { id: 2, parent: 1, role: :image, label: "home", text: "house.png" },
    Element { id: 3, parent: 1, role: :text, text: "secretly", is_hidden: true },
    Element { id: 4, parent: 1, role: :image, labelled_by: [5] },
    Element { id: 5, role: :text, text: "now" },
  ]) == "Go home now"
}

test "a container isn't named by its contents" {
  expect first_name([Element { id: 1, role: :list, text: "Apples" }]) == ""
}

test "a hidden label is read in full, and a visible one without its hidden parts" {
  is_hidden = each(false, true)
  expect first_name([
    Element { id: 1, role: :text_box, labelled_by: [2] },
    Element { id: 2, role: :generic, text: "Town", is_hidden },
    Element { id: 3, parent: 2, role: :text, text: "or city", is_hidden: true },
  ]) == if is_hidden { "Town or city" } else { "Town" }
}

test "an element can be one of its own labels" {
  expect first_name([
    Element { id: 1, role: :button, text: "Delete", labelled_by: [1, 2] },
    Element { id: 2, role: :text, text: "notes.txt" },
  ]) == "Delete notes.txt"
}

test "circular labels are followed for one step" {
  page = Page.new([
    Element { id: 1, role: :button, text: "A", labelled_by: [2] },
    Element { id: 2, role: :button, text: "B", labelled_by: [1] },
    Element { id: 3, role: :link, text: "C" },
    Element { id: 4, parent: 3, role: :image, label: "D", labelled_by: [3] },
  ])

  expect name(page, 0).text == "B" and name(page, 1).text == "A" and name(page, 2).text == "C D"
}

test "a label that's referred to many times is read once" {
  expect first_name([
    Element { id: 1, role: :button, labelled_by: [3, 2, 2, 3] },
    Element { id: 2, role: :generic, text: "all" },
    Element { id: 3, parent: 2, role: :text, text: "Send" },
  ]) == "Send all"
}

test "a field gives its value to another's name, but not to its own" {
  page = Page.new([
    Element { id: 1, role: :check_box, labelled_by: [2] },
    Element { id: 2, role: :generic, text: "Repeat" },
    Element { id: 3, parent: 2, role: :spin_button, text: "3", labelled_by: [2] },
    Element { id: 4, parent: 2, role: :text, text: "times" },
  ])

  expect name(page, 0).text == "Repeat 3 times"
  expect name(page, 2).text == "Repeat times" and value(page, 2).text == "3"
}

test "a password isn't given as a value, or as a name" {
  page = Page.new([
    Element { id: 1, role: :password_box, label: "PIN", text: "12" },
    Element { id: 2, parent: 1, role: :text, text: "34", label: "34" },
    Element { id: 3, role: :button, text: "Show", labelled_by: [1] },
    Element { id: 4, role: :button, text: "Copy", labelled_by: [2] },
  ])

  expect name(page, 0).text == "PIN" and value(page, 0).text == ""
  expect name(page, 2).text == "Show" and name(page, 3).text == "Copy"
}

test "references come before a description" {
  page = Page.new([
    Element { id: 1, role: :text_box, description: "Five digits" },
    Element { id: 2, role: :text_box, description: "Five digits", described_by: [3] },
    Element { id: 3, role: :text, text: "Too short", is_hidden: true },
  ])

  expect description(page, 0).text == "Five digits" and description(page, 1).text == "Too short"
}
