import browse { Element, Position, Reader, Target }
import ./helpers { hear }

fn article() -> Reader {
  Reader.new([
    Element { id: 1, role: :heading, level: 1, text: "Trains" },
    Element { id: 2, role: :link, text: "Old", is_hidden: true },
    Element { id: 3, role: :list },
    Element { id: 4, role: :main },
    Element { id: 5, parent: 4, role: :heading, level: 2, text: "About" },
    Element { id: 6, parent: 5, role: :link, text: "sleepers" },
    Element { id: 7, parent: 4, role: :list },
    Element { id: 8, parent: 7, role: :list_item },
    Element { id: 9, parent: 8, role: :image, label: "Bed" },
    Element { id: 10, parent: 8, role: :check_box, text: "Meal" },
    Element { id: 11, role: :heading, level: 2 },
    Element { id: 12, parent: 11, role: :link, text: "Book" },
    Element { id: 13, role: :text_box, label: "Date" },
    Element { id: 14, role: :button },
    Element { id: 15, parent: 14, role: :image, label: "Go" },
  ])
}

// Returns the items that jumps reach from the top of the page.
fn stops(target: Target) -> List<Int> {
  var reader = article(), ids = List<Int>()
  while reader.run(:next_of(target)).obstacle is none {
    if reader.position() is some(position) { ids.push(position.element) }
  }

  ids
}

test stops {
  :heading       => [1, 5, 12]
  :heading_at(2) => [5, 12]
  :heading_at(3) => []
  :link          => [6, 12]
  :control       => [10, 13, 14]
  :button        => [14]
  :field         => [13]
  :image         => [9]
  :list          => [9]
  :landmark      => [5]
  :table         => []
}

test "a jump announces containers, and reads the whole heading" {
  var reader = article()
  _ = reader.run(:last)
  back = Target.heading
  expect hear(edit reader, [:previous_of(back), :previous_of(back), :next]) == [
    "Book, link, heading level 2",
    "main content, About sleepers, heading level 2",
    "sleepers, link, heading level 2",
  ]
}

test "a jump doesn't wrap around" {
  var reader = article()
  expect hear(edit reader, [:first, :previous_of(:heading), :last, :next_of(:heading)])
    == ["Trains, heading level 1", "no more above", "Go, button", "no more below"]
}

test "a jump backward from the middle of a list goes to the start of that list" {
  var reader = Reader.new([
    Element { id: 1, role: :text, text: "Menu" },
    Element { id: 2, role: :list },
    Element { id: 3, parent: 2, role: :list_item, text: "Tea" },
    Element { id: 4, parent: 2, role: :list_item, text: "Milk" },
    Element { id: 5, parent: 2, role: :list_item, text: "Juice" },
  ])

  expect hear(edit reader, [:last, :previous_of(:list), :previous_of(:list)])
    == ["list with 3 items, Juice", "Tea", "no more above"]
}

test "a link that's read as several items is outlined as a whole" {
  var reader = Reader.new([
    Element { id: 1, role: :link },
    Element { id: 2, parent: 1, role: :heading, text: "Sleepers" },
    Element { id: 3, parent: 1, role: :text, text: "From $40" },
  ])

  response = reader.run(:next_of(:link))
  expect response.speech() == "Sleepers From $40, link"
  expect response.outline == 1 and response.position == Position { element: 2 }
}

test "going to an element finds the item that it's read by" {
  var reader = article()
  expect reader.run(:go_to(15)).outline == 14
  expect reader.run(:go_to(7)).outline == 9

  // These are hidden, empty and unknown.
  response = reader.run(:go_to(each(2, 3, 99)))
  expect response.obstacle == :not_exposed and response.outline == 9
}
