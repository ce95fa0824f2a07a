import browse { Element, Reader, Role }
import ./helpers { hear, hiding, read_all, table_of }

fn donation(amount: Str = "") -> List<Element> {
  [
    Element { id: 1, role: :radio_button, text: "Other" },
    Element { id: 2, parent: 1, role: :text_box, label: "Amount", text: amount },
    Element { id: 3, role: :button, text: "Pay" },
  ]
}

test "a text box inside a radio button can be read and typed in" {
  var reader = Reader.new(donation())
  expect hear(edit reader, [:next, :next, :next, :focus(2)]) == [
    "Other, radio button, not checked",
    "Amount, text box, blank",
    "Pay, button",
    "Amount, text box, blank, editing",
  ]

  expect reader.update(donation("25")).keys_go_to == 2
  expect hear(edit reader, [:previous]) == ["Other, radio button, not checked, browsing"]
}

test "moves by word and jumps reach a text box inside a radio button" {
  var reader = Reader.new(donation("25"))
  expect hear(edit reader, [:next_word, :next_word, :next_word, :first, :next_of(:field)]) == [
    "Other, radio button",
    "Amount, text box",
    "25",
    "Other, radio button, not checked",
    "Amount, text box, 25",
  ]

  expect reader.run(:activate).action == :focus(2)
}

fn share_menu(is_expanded: Bool = true) -> List<Element> {
  [
    Element { id: 1, role: :menu },
    Element { id: 2, parent: 1, role: :menu_item, text: "Share", is_expanded },
    Element { id: 3, parent: 2, role: :menu, labelled_by: [2], is_hidden: not is_expanded },
    Element { id: 4, parent: 3, role: :menu_item, text: "Mail" },
    Element { id: 5, parent: 3, role: :menu_item, text: "Print" },
    Element { id: 6, parent: 1, role: :menu_item, text: "Quit" },
  ]
}

test "a submenu is read after its menu item, where the cursor goes when it closes" {
  var reader = Reader.new(share_menu())
  expect hear(edit reader, [:next, :next, :next, :next]) == [
    "menu, Share, menu item, expanded",
    "Share menu, Mail, menu item",
    "Print, menu item",
    "out of menu, Quit, menu item",
  ]

  _ = reader.run(:previous)
  expect reader.run(:activate).action == :click(5)
  expect reader.update(share_menu(is_expanded: false)).speech()
    == "out of menu, Share, menu item, collapsed"
}

test "while other items are left in the outer control, one that goes is replaced as usual" {
  (gone, landing) = each((4, 5), (5, 6))
  var reader = Reader.new(share_menu())
  _ = reader.run(:go_to(gone))
  expect reader.update(hiding(gone, share_menu())).position?.element == landing
}

test "the cursor goes to the nearest outer control that's left" {
  page = share_menu()[..5] + [Element { id: 7, parent: 5, role: :switch }] + share_menu()[5..]
  (gone, landing) = each((7, 5), (3, 2))
  var reader = Reader.new(page)
  _ = reader.run(:go_to(7))
  expect reader.update(hiding(gone, page)).outline == landing
}

test "a combo box's options aren't its value, and a password box has no items inside it" {
  var reader = Reader.new([
    Element { id: 1, role: :combo_box, label: "City", text: "Vi", is_expanded: true },
    Element { id: 2, parent: 1, role: :list_box },
    Element { id: 3, parent: 2, role: :option, text: "Vienna" },
    Element { id: 4, parent: 2, role: :option, text: "Vilnius" },
    Element { id: 5, role: :password_box, label: "PIN" },
    Element { id: 6, parent: 5, role: :button, text: "7" },
  ])

  expect hear(edit reader, [:next, :next, :next, :next, :next]) == [
    "City, combo box, Vi, expanded",
    "list box, Vienna, option",
    "Vilnius, option",
    "out of list box, PIN, password box",
    "end of page",
  ]
}

test "nothing inside an image, a separator or a progress bar is an item" {
  expect read_all([
    Element { id: 1, role: :button },
    Element { id: 2, parent: 1, role: :group },
    Element { id: 3, parent: 2, role: each(Role.image, :separator, :progress_bar) },
    Element { id: 4, parent: 3, role: :button, text: "a" },
    Element { id: 5, parent: 4, role: :button, text: "b" },
  ]) == ["a b, button"]
}

// The text box is inside a link, and has the rest of the radio button's words after it.
fn wrapped() -> List<Element> {
  [
    Element { id: 1, role: :radio_button, text: "Other" },
    Element { id: 2, parent: 1, role: :link, text: "sum" },
    Element { id: 3, parent: 2, role: :text_box, text: "25" },
    Element { id: 4, parent: 1, role: :group, text: "in euros" },
    Element { id: 5, parent: 4, role: :button, is_hidden: true },
  ]
}

test "all but an inner control is part of the outer one, even if it's around the inner one" {
  expect read_all(wrapped()) == ["Other sum in euros, radio button, not checked", "text box, 25"]
  var reader = Reader.new(wrapped())
  expect reader.run(:next_of(:link)).obstacle == :none_ahead
  expect reader.run(:go_to(each(2, 4))).outline == 1 and reader.name_of(2) == "sum"
}

test "an inner control is hidden or disabled along with what's around it" {
  around = each(1, 2)
  expect not read_all(hiding(around, wrapped())).any(speech => speech.contains("25"))
  var reader = Reader.new(wrapped().map(it => Element { ..it, is_disabled: it.id == around }))
  expect hear(edit reader, [:focus(3), :activate]) == ["text box, 25, unavailable", "unavailable"]
}

test "what's around both controls is named by the outer one, and then by the inner" {
  label: Text = each("", "Gift")
  var page = table_of([">+"]) + wrapped().map(it => Element {
    ..it,
    id: 100 + it.id,
    parent: if it.parent is some(parent) { 100 + parent } else { 11 },
  })

  page[3].label = label
  expect Reader.new(page).name_of(11)
    == if label == "" { "Other sum in euros 25" } else { "Gift 25" }
}

fn city(labelled_by: List<Int>) -> List<Element> {
  [
    Element { id: 1, role: :generic, text: "City" },
    Element { id: 2, parent: 1, role: :combo_box, text: "Vi", labelled_by, is_expanded: true },
    Element { id: 3, parent: 2, role: :list_box },
    Element { id: 4, parent: 3, role: :option, text: "Vienna" },
    Element { id: 5, parent: 3, role: :option, text: "Vilnius" },
  ]
}

test "a combo box inside its own label isn't named by its options" {
  var reader = Reader.new(city([1]))
  expect hear(edit reader, [:focus(2)]) == ["City, combo box, Vi, expanded, editing"]
  expect reader.name_of(1) == "City Vi Vienna Vilnius"
}

fn sizes(labelled_by: List<Int>) -> List<Element> {
  [
    Element { id: 1, role: :generic, text: "Size" },
    Element { id: 2, parent: 1, role: :list_box, labelled_by },
    Element { id: 3, parent: 2, role: :option, text: "Small" },
    Element { id: 4, parent: 2, role: :option, text: "Large" },
  ]
}

test "a list box inside its own label isn't named by its options" {
  expect Reader.new(sizes([1])).run(:go_to(3)).speech() == "Size list box, Small, option"
}

test "a list box inside what names it adds its own label to that" {
  var page = copy sizes([1])[..3]
  page[1].label = "in inches"
  expect read_all(page) == ["Size", "Size in inches list box, Small, option"]
}

test "a combo box or a list box can be named by a direct reference to something inside it" {
  expect Reader.new(city([1, 5])).name_of(2) == "City Vilnius"
  expect Reader.new(city([3, 1])).name_of(2) == "Vienna Vilnius City"
  expect Reader.new(sizes([2, 1, 4])).name_of(2) == "Size Large"
}
