import browse { Element, Reader }
import ./helpers { chat, hear_update }

test "what's busy waits, and is then compared with how it sounded before" {
  var page = chat(), reader = Reader.new(chat())
  page.push(Element { id: 12, parent: 10, role: :paragraph, text: "It", is_busy: true })
  expect reader.update(page).speech() == ""
  page[2].text = "It is sunny"
  page.push(Element { id: 13, parent: 10, role: :text, text: "Bye" })
  expect reader.update(page).speech() == "Chat, Bye"
  page[2].is_busy = false
  expect reader.update(page).speech() == "Chat, It is sunny"

  page[0].is_busy = true
  page[3].text = "Wait"
  expect reader.update(page).speech() == ""
  page[3].text = "Bye"
  expect reader.update(page).speech() == ""
  page[0].is_busy = false
  expect reader.update(page).speech() == ""
}

test "a change that comes with a busy mark is announced once, when that ends" {
  var page = chat(), reader = Reader.new(chat())
  page[0].is_busy = true
  page[1].text = "Hello"
  for _ in 0..2 { expect reader.update(page).speech() == "" }
  page[0].is_busy = false
  expect reader.update(page + page) fails :duplicate_id(10)
  expect reader.update(page).speech() == "Chat, Hello"
  expect reader.update(page).speech() == ""
}

test "an item that was loaded busy is news, even if the mark was outside its region" {
  var before = [Element { id: 1, role: :main, is_busy: true }] + chat()
  before[1].parent = 1
  var after = copy before
  after[0].is_busy = false
  expect hear_update(before, after) == "Chat, Hi"
}

test "an item that's hidden and shown while it's busy has arrived busy" {
  var page = chat(), reader = Reader.new(chat())
  page[0].is_busy = true
  for is_hidden in [false, true, false] {
    page[1].is_hidden = is_hidden
    expect reader.update(page).speech() == ""
  }

  expect reader.update(chat()).speech() == "Chat, Hi"
}

test "an item that moves to another region while it's busy is news there" {
  var page = [Element { id: 1, role: :group, label: "Pinned", live: :polite }] + chat()
  var reader = Reader.new(page)
  page = [page[0], Element { ..page[2], parent: 1, is_busy: true }, page[1]]
  expect reader.update(page).speech() == ""
  page[1].is_busy = false
  expect reader.update(page).speech() == "Pinned, Hi"
}

test "a chat that's made live while it's busy doesn't read its history" {
  var page = chat()
  page[0].live = none
  var reader = Reader.new(page)
  page = chat() + [Element { id: 12, parent: 10, role: :text, text: "Bye" }]
  page[0].is_busy = true
  expect reader.update(page).speech() == ""
  page[0].is_busy = false
  expect reader.update(page).speech() == "Chat, Bye"
}

test "an atomic region leaves out an item with a busy part, unless that part is hidden" {
  is_hidden = each(false, true)
  var page = chat() + [
    Element { id: 12, parent: 10, role: :link, text: "Photo" },
    Element { id: 13, parent: 12, role: :image, is_busy: true, is_hidden },
    Element { id: 14, parent: 10, role: :text, text: "Bye" },
  ]

  page[0].is_atomic = true
  expect hear_update(page[..4], page)
    == if is_hidden { "Chat, Hi, Photo, link, Bye" } else { "Chat, Hi, Bye" }
}
