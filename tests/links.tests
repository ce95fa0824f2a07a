import browse { Command, Element, Reader, Role }
import ./helpers { hear }

// The link 2 starts with the element 3.
fn trips(first: Role = :button) -> List<Element> {
  [
    Element { id: 1, role: :text, text: "Trips" },
    Element { id: 2, role: :link },
    Element { id: 3, parent: 2, role: first, text: "Remove" },
    Element { id: 4, parent: 2, role: :text, text: "Rome in May" },
  ]
}

fn on_the_link(page: [Element]) -> Reader {
  var reader = Reader.new(copy page)
  _ = reader.run(:go_to(2))
  reader
}

test "a link that was read as one is clicked, until its item is spoken alone" {
  var reader = Reader.new(trips())
  expect hear(edit reader, [:next_of(:link)]) == ["Remove Rome in May, link"]
  expect reader.run(:activate).action == :click(2)
  expect reader.update(trips()).phrases.is_empty()
  expect reader.run(:activate).action == :click(2)
  expect hear(edit reader, [:repeat]) == ["Remove, button, link"]
  expect reader.run(:activate).action == :click(3)
}

test "a link that was read as one is clicked however it was reached, and whatever it starts with" {
  var reader = Reader.new(trips(each(Role.button, :text_box, :link)))
  _ = reader.run(each(Command.go_to(2), :focus(2)))
  response = reader.run(:activate)
  expect response.action == :click(2) and response.keys_go_to is none
}

test "a link that was read as one has to be enabled to be clicked, and its first item doesn't" {
  disabled = each(2, 3)
  var reader = on_the_link(trips().map(it => Element { ..it, is_disabled: it.id == disabled }))
  response = reader.run(:activate)
  expect (response.action, response.obstacle)
    == if disabled == 2 { (none, some(:unavailable)) } else { (some(:click(2)), none) }
}

test "a command that neither moves nor speaks the item leaves the link to be clicked" {
  var reader = on_the_link(trips())
  _ = reader.run(each(Command.next_of(:table), :cell(:up), :focus(99), :stop_editing, :activate))
  expect reader.run(:activate).action == :click(2)
}

test "after a command that moves or speaks a link's item, the item is clicked and not the link" {
  var reader = on_the_link(trips())
  _ = reader.run(each(Command.where_am_i, :next_word, :go_to(3), :focus(3)))
  expect reader.run(:activate).action == :click(3)
}

test "after an update that speaks a link's item, the item is clicked and not the link" {
  var reader = on_the_link(trips()), page = trips()
  page[2].text = "Undo"
  expect reader.update(page).speech() == "Undo, button, link"
  expect reader.run(:activate).action == :click(3)
}

test "an update that takes the link away speaks the item, even if it sounds the same" {
  var reader = on_the_link(trips()), page = trips()
  page[1].id = 5
  for edit child in page[2..] { child.parent = 5 }
  expect reader.update(page).speech() == "Remove, button, link"
  expect reader.run(:activate).action == :click(3)
}

test "after a heading is read as one, its first item is clicked" {
  var page = trips()
  page[1].role = :heading
  var reader = Reader.new(page)
  expect hear(edit reader, [:next_of(:heading)]) == ["Remove Rome in May, heading"]
  expect reader.run(:activate).action == :click(3)
}
