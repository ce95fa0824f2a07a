import browse { Announcement, Element, Live, Phrase, Reader, Role }
import ./helpers { basket, chat, hear, hear_update, with_status }

test "a status is announced each time that it gets new words, unless the cursor is on it" {
  var reader = Reader.new(with_status(""))
  _ = reader.run(:next)
  saved = reader.update(with_status("Saved"))
  expect saved.phrases.is_empty() and saved.position?.element == 1 and saved.outline == 1
  expect saved.announcements == [
    Announcement { region: 2, urgency: :polite, phrases: [Phrase { kind: :name, text: "Saved" }] },
  ]

  expect reader.update(with_status("Saved")).announcements.is_empty()
  expect reader.update(with_status("")).announcements.is_empty()
  expect reader.update(with_status("Saved")) == saved
  expect hear(edit reader, [:next]) == ["Saved"]
  sent = reader.update(with_status("Sent"))
  expect sent.speech() == "Sent" and sent.announcements.is_empty()
}

test "a status that the cursor is put on is only spoken once" {
  var reader = Reader.new(with_status(""))
  _ = reader.run(:next)
  response = reader.update(copy with_status("Saved")[1..])
  expect response.speech() == "Saved" and response.announcements.is_empty()
}

test "a refused update doesn't use up its news" {
  var reader = Reader.new(with_status(""))
  expect reader.update(with_status("Saved") + with_status("Saved")) fails :duplicate_id(1)
  expect reader.update(with_status("Saved")).speech() == "Saved"
}

test "a chat's history is silent, and urgent news is spoken ahead of the cursor's" {
  var page: List<Element> = [Element { id: 1, role: :button, text: "Send" }]
  var reader = Reader.new(page)
  _ = reader.run(:next)
  page += chat() + [Element { id: 12, parent: 10, role: :text, text: "Ann is typing", live: :off }]
  expect reader.update(page).speech() == ""

  page[0].is_disabled = true
  page[3].text = "Bob is typing"
  page += [
    Element { id: 13, parent: 10, role: :text, text: "Lunch?" },
    Element { id: 14, parent: 10, role: :text, text: "Spam", is_hidden: true },
    Element { id: 15, parent: 10, role: :link, text: "Menu" },
    Element { id: 2, role: :text, text: "Connection lost", live: :urgent },
  ]

  response = reader.update(page)
  expect response.speech() == "Connection lost, Send, button, unavailable, Chat, Lunch?, Menu, link"
  expect response.announcements.map(it => (it.region, it.urgency)) == [(2, :urgent), (10, :polite)]
}

test "a link's counter is announced as the link, and doesn't change what's clicked" {
  var page = basket()
  var reader = Reader.new(page)
  expect hear(edit reader, [:go_to(4)]) == ["Remove Rome in May, link"]
  page[2].text = "3"
  response = reader.update(page)
  expect response.speech() == "Basket 3, link"
    and response.announcements.map(it => it.region) == [1]
  expect reader.run(:activate).action == :click(4)
}

fn upload(role: Role, status: Str) -> List<Element> {
  [Element { id: 1, role }, Element { id: 2, parent: 1, role: :text, text: status, live: :polite }]
}

test "a live text is still announced when it becomes a part of a link or a heading" {
  (role, status) = (each(Role.link, Role.heading), each("Upload failed", "Uploading"))
  cancel = Element { id: 3, parent: 1, role: :button, text: "Cancel" }
  var reader = Reader.new(upload(role, "Uploading") + [cancel])
  response = reader.update(upload(role, status))
  expect response.speech() == "{status}, {role.spoken}"
  expect response.announcements.map(it => (it.region, it.urgency)) == [(1, :polite)]
  expect hear(edit reader, [:recall(1)]) == [response.speech()]
  expect reader.update(upload(role, status)).speech() == ""
  expect hear_update([], upload(role, status)) == ""
}

test "an item's first exposed live mark wins" {
  is_hidden = each(false, true)
  before: List<Element> = [
    Element { id: 1, role: :link, text: "Basket" },
    Element { id: 2, parent: 1, role: :text, live: :off, is_hidden },
    Element { id: 3, parent: 1, role: :text, text: "2", live: :polite },
  ]

  var after = copy before
  after[2].text = "3"
  expect hear_update(before, after) == if is_hidden { "Basket 3, link" } else { "" }
}

test "moving an item is silent within its region, and news in another" {
  bye = Element { id: 12, parent: 10, role: :text, text: "Bye" }
  pinned = Element { id: 20, role: :sidebar, label: "Pinned", live: :polite }
  before = chat() + [bye, pinned]
  expect hear_update(before, [before[0], bye, before[1], pinned]) == ""
  expect hear_update(before, chat() + [pinned, Element { ..bye, parent: 20 }]) == "Pinned, Bye"
}

test "a region that was hidden or unmarked is only read if it's urgent" {
  var before = chat(), after = chat()
  if each(false, true) { before[0].is_hidden = true } else { before[0].live = none }
  expect hear_update(before, after) == ""
  after[0].live = :urgent
  expect hear_update(before, after) == "Chat, Hi"
}

test "a region that's turned on announces just what changes then" {
  var before = chat(), after = chat() + [Element { id: 12, parent: 10, role: :text, text: "Bye" }]
  before[0].live = :off
  after[0].live = each(Live.polite, Live.urgent)
  expect hear_update(before, after) == "Chat, Bye"
}

test "only a container or a landmark gives its name" {
  var page = chat()
  page[0].role = each(Role.generic, Role.paragraph, Role.list_item)
  expect hear_update(page[..1], page) == "Hi"
}

test "an inner control is in the region around its outer control" {
  page = chat() + [
    Element { id: 12, parent: 10, role: :tab, text: "Ann", live: :off },
    Element { id: 13, parent: 12, role: :button, text: "Close" },
  ]

  expect hear_update(page[..3], page) == "Chat, Close, button"
}

test "an atomic count is read in full while I type, and what I type isn't" {
  var page: List<Element> = [
    Element { id: 1, role: :form, live: :polite },
    Element { id: 2, parent: 1, role: :text_box, label: "Find" },
    Element { id: 3, parent: 1, role: :password_box, label: "PIN" },
    Element { id: 4, parent: 1, role: :generic, live: :polite, is_atomic: true },
    Element { id: 5, parent: 4, role: :text, text: "3" },
    Element { id: 6, parent: 4, role: :text, text: "results" },
  ]

  var reader = Reader.new(page)
  _ = reader.run(:focus(2))
  page[1].text = "ro"
  page[4].text = "12"
  response = reader.update(page)
  expect response.speech() == "12, results" and response.keys_go_to == 2
  page[1].text = "rom"
  page[2].text = "1234"
  expect reader.update(page).speech() == ""
}

test "an atomic region is read when it appears, without the regions inside it" {
  var page = chat() + [Element { id: 12, parent: 10, role: :text, text: "Bye", live: :polite }]
  page[0].is_atomic = true
  expect hear_update([], page) == "Chat, Hi"
  page[0].live = each(none, some(Live.off))
  expect hear_update([], page) == ""
}

test "removing an item is silent even in an atomic region" {
  var page = chat() + [Element { id: 12, parent: 10, role: :text, text: "Bye" }]
  page[0].is_atomic = true
  expect hear_update(page, page[..2]) == ""
}

fn numbered_list(count: Size) -> List<Element> {
  [Element { id: 0, role: :list, live: :polite }] + List.filled_by(count, at => Element {
    id: at + 1,
    parent: 0,
    role: :list_item,
    text: "{at + 1}",
  })
}

const one_to_twenty = "1, 2, 3, 4, 5, 6, 7, 8, 9, 10, 11, 12, 13, 14, 15, 16, 17, 18, 19, 20"

test "the items past the twentieth are counted, and never announced later" {
  var reader = Reader.new(numbered_list(0)), page = numbered_list(23)
  expect reader.update(page).speech() == "{one_to_twenty}, 3 more"
  expect reader.update(page).announcements.is_empty()
  page.remove(1)
  page.push(Element { id: 30, role: :text, text: "Copied", live: :polite, is_atomic: true })
  expect reader.update(page).speech() == "Copied"
}

test "an announcement of just twenty items has no count" {
  expect hear_update(numbered_list(0), numbered_list(20)) == one_to_twenty
}

test "an atomic region counts the rest of its items, whether or not they're news" {
  var page = numbered_list(21)
  page[0].is_atomic = true
  expect hear_update(page.filter(it => it.id != 1), page) == "{one_to_twenty}, 1 more"
}
