import browse { Element, Reader }
import ./helpers { hear, read_all }

fn menu_page() -> List<Element> {
  [
    Element { id: 1, role: :navigation, label: "Site" },
    Element { id: 2, parent: 1, role: :list },
    Element { id: 3, parent: 2, role: :list_item, text: "Fares" },
    Element { id: 4, parent: 3, role: :list },
    Element { id: 5, parent: 4, role: :list_item, text: "Child" },
    Element { id: 6, parent: 2, role: :list_item, text: "Staff", is_hidden: true },
    Element { id: 7, parent: 2, role: :generic },
    Element { id: 8, parent: 7, role: :list_item, text: "Help" },
    Element { id: 9, role: :sidebar },
    Element { id: 10, role: :main, text: "Welcome" },
  ]
}

test "containers are left from the inside out, and entered from the outside in" {
  expect read_all(menu_page()) == [
    "Site navigation, list with 2 items, Fares",
    "list with 1 item, Child",
    "out of list, Help",
    "out of list, out of navigation, main content, Welcome",
  ]
}

test "containers are announced when reading backward" {
  var reader = Reader.new(menu_page())
  expect hear(edit reader, [:last, :previous])
    == ["main content, Welcome", "out of main content, Site navigation, list with 2 items, Help"]
}

test "a move between two lists leaves one and enters the other" {
  expect read_all([
    Element { id: 1, role: :list },
    Element { id: 2, parent: 1, role: :list_item, text: "a" },
    Element { id: 3, role: :list },
    Element { id: 4, parent: 3, role: :list_item, text: "b" },
  ]) == ["list with 1 item, a", "out of list, list with 1 item, b"]
}

test "the user can ask what's around the cursor" {
  var reader = Reader.new(menu_page())
  _ = hear(edit reader, [:next, :next])
  expect hear(edit reader, [:repeat, :where_am_i])
    == ["Child", "Site navigation, list with 2 items, list with 1 item, Child"]
}

test "a container's description is spoken on the way in" {
  expect read_all([
    Element { id: 1, role: :dialog, label: "Cancel", description: "This can't be undone" },
    Element { id: 2, parent: 1, role: :button, text: "Yes" },
    Element { id: 3, parent: 1, role: :button, text: "No" },
  ]) == ["Cancel dialog, This can't be undone, Yes, button", "No, button"]
}

fn question(label: Str) -> List<Element> {
  [
    Element { id: 1, role: :dialog, label },
    Element { id: 2, parent: 1, role: :group, label: "Answer" },
    Element { id: 3, parent: 2, role: :button, text: "Yes" },
    Element { id: 4, parent: 1, role: :text_box, label: "Reason" },
  ]
}

test "a dialog that's renamed around the cursor is spoken, unless a field is being edited" {
  var reader = Reader.new(question("Delete Ann?"))
  _ = reader.run(:go_to(3))
  if each(true, false) { expect reader.run(:activate).action == :click(3) }
  expect reader.update(question("Delete Bob?")).speech() == "Delete Bob? dialog, Yes, button"
  expect reader.update(question("Delete Bob?")).speech() == ""
  _ = reader.run(:focus(4))
  response = reader.update(question("Delete Cy?"))
  expect response.speech() == "" and response.keys_go_to == 4
}

test "renamed containers are spoken from the outside in, each with its details" {
  var page = menu_page()
  page[0].description = "Main links"
  var reader = Reader.new(page)
  _ = reader.run(:go_to(5))
  page[0].label = ""
  page[2].is_selected = true
  page[3].label = "Ages"
  expect reader.update(page).speech()
    == "navigation, Main links, selected, Ages list with 1 item, Child"
}

test "a container that changes its role along with its name is left, and then entered once" {
  var page: List<Element> = [
    Element { id: 1, role: :group, label: "Delete Ann?" },
    Element { id: 2, parent: 1, role: :button, text: "Yes" },
  ]

  var reader = Reader.new(page)
  _ = reader.run(:next)
  page[0] = Element { id: 1, role: :dialog, label: "Delete Bob?" }
  expect reader.update(page).speech() == "out of group, Delete Bob? dialog, Yes, button"
}

test "a name that changes during editing is only spoken if the user asks where they are" {
  var page: List<Element> = [
    Element { id: 1, role: :form, label: "Step 1" },
    Element { id: 2, parent: 1, role: :text_box, label: "Name" },
  ]

  var reader = Reader.new(page)
  _ = reader.run(:focus(2))
  page[0].label = "Step 2"
  expect reader.update(page).speech() == ""
  expect hear(edit reader, [:stop_editing]) == ["browsing"]
  expect reader.update(page).speech() == ""
  expect hear(edit reader, [:where_am_i]) == ["Step 2 form, Name, text box, blank"]
}

test "a change of size alone is silent" {
  var page = menu_page(), reader = Reader.new(menu_page())
  _ = reader.run(:go_to(5))
  page[5].is_hidden = false
  expect reader.update(page).speech() == ""
}
