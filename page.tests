fn item_ids(elements: [Element]) -> List<Id> {
  page = Page.new(copy elements)
  var ids = List<Id>()
  for at, element in elements {
    if page.is_item(at) { ids.push(element.id) }
  }

  ids
}

test "text, controls and images are items, and what only holds them isn't" {
  expect item_ids([
    Element { id: 1, role: :main },
    Element { id: 2, parent: 1, role: :paragraph, text: "Hello" },
    Element { id: 3, parent: 2, role: :image },
    Element { id: 4, parent: 1, role: :text, text: " \u{a0}\n" },
    Element { id: 5, parent: 1, role: :list },
    Element { id: 6, role: :button },
    Element { id: 7, parent: 6, role: :text, text: "Save" },
  ]) == [2, 3, 6]
}

test "nothing inside a hidden element is an item" {
  expect item_ids([
    Element { id: 1, role: :dialog, is_hidden: true },
    Element { id: 2, parent: 1, role: :group },
    Element { id: 3, parent: 2, role: :button },
    Element { id: 4, role: :link },
  ]) == [4]
}

test "a heading is one item, unless that would put a link out of reach" {
  is_hidden = each(false, true)
  expect item_ids([
    Element { id: 1, role: :heading },
    Element { id: 2, parent: 1, role: :text, text: "About" },
    Element { id: 3, parent: 1, role: :generic },
    Element { id: 4, parent: 3, role: :link, text: "trains", is_hidden },
  ]) == if is_hidden { [1] } else { [2, 4] }
}

test "a cell is an item if it's empty or labelled, and otherwise its contents are" {
  expect item_ids([
    Element { id: 1, role: :cell },
    Element { id: 2, parent: 1, role: :list },
    Element { id: 3, role: :cell, label: "5 January" },
    Element { id: 4, parent: 3, role: :text, text: "5" },
    Element { id: 5, role: :cell },
    Element { id: 6, parent: 5, role: :text, text: "6" },
  ]) == [1, 3, 6]
}

test "a list that isn't a tree in reading order is refused" {
  top = Element { id: 1, role: :main }
  child = Element { id: 2, parent: 1, role: :text }
  expect Page.new([top, top]) fails :duplicate_id(1)
  expect Page.new([child]) fails :parent_not_listed_first(2)
  expect Page.new([child, top]) fails :parent_not_listed_first(2)
  expect Page.new([Element { ..top, parent: 1 }]) fails :parent_not_listed_first(1)
  expect Page.new([top, Element { id: 3, role: :footer }, child]) fails :out_of_order(2)
}

test "an error names the element at fault" {
  error = each(
    TreeError.duplicate_id(42),
    :parent_not_listed_first(42),
    :out_of_order(42),
    :table_too_wide(42),
  )
  expect "{error}".contains("42")
}
