import browse { Element, Reader, Response, Role }
import ./helpers { basket, chat, hear, person, prices, with_status }

fn is_refused(response: Response) -> Bool {
  response.obstacle == :no_announcement and response.speech() == "no announcement"
}

test "a status can be heard again after it has gone" {
  var reader = Reader.new(with_status(""))
  _ = reader.run(:next)
  expect is_refused(reader.run(:recall(1)))
  _ = reader.update(with_status("Saved"))
  _ = reader.update(with_status(""))
  recalled = reader.run(:recall(1))
  expect recalled.speech() == "Saved" and recalled.obstacle is none
  expect recalled.announcements.is_empty()
  expect recalled.position?.element == 1 and recalled.outline == 1
  expect reader.run(:recall(1)) == recalled
  expect is_refused(reader.run(:recall(each(2, 0, -1, Int.min_value(), Int.max_value()))))
}

test "the last announcement that an update lists is the latest, even once the page is empty" {
  var reader = Reader.new(chat())
  _ = reader.update(
    chat() + [
      Element { id: 12, parent: 10, role: :text, text: "Lunch?" },
      Element { id: 2, role: :text, text: "Connection lost", live: :urgent },
    ]
  )

  _ = reader.update([])
  responses = [reader.run(:recall(1)), reader.run(:recall(2))]
  expect responses.map(it => it.speech()) == ["Chat, Lunch?", "Connection lost"]
  expect responses.all(it => it.position is none and it.outline is none)
}

fn counter(count: Int) -> List<Element> {
  [Element { id: 1, role: :text, text: "{count}", live: :polite }]
}

test "the last ten announcements are kept, and a refused update changes none of them" {
  var reader = Reader.new(counter(0))
  for count in 1..=12 { _ = reader.update(counter(count)) }
  expect hear(edit reader, [:recall(1), :recall(10)]) == ["12", "3"]
  expect is_refused(reader.run(:recall(11)))
  expect reader.update(counter(13) + counter(14)) fails :duplicate_id(1)
  expect hear(edit reader, [:recall(10)]) == ["3"]
}

test "only the last ten of one update's announcements are kept" {
  var reader = Reader.new([])
  _ = reader.update(List.filled_by(12, id => Element {
    id,
    role: :text,
    text: "{id + 1}",
    live: :urgent,
  }))

  expect hear(edit reader, [:recall(1), :recall(10), :recall(11)]) == ["12", "3", "no announcement"]
}

test "an update's urgent announcement is forgotten before its polite ones" {
  var page =
    List.filled_by(10, id => Element { id, role: :text, text: "{id + 1}: 0", live: :polite })
  page.push(Element { id: 10, role: :text, live: :urgent })
  var reader = Reader.new(page)
  for at in 0..10 { page[at].text = "{at + 1}: 1" }
  page[10].text = "Connection lost"
  announcements = reader.update(page).announcements
  expect announcements.size == 11
  expect announcements[0].phrases.map(it => it.text) == ["Connection lost"]
  expect hear(edit reader, [:recall(1), :recall(10)]) == ["10: 1", "1: 1"]
  expect is_refused(reader.run(:recall(11)))
}

test "announcements that sound the same each count" {
  var reader = Reader.new(with_status(""))
  for text in ["Saved", "", "Saved"] { _ = reader.update(with_status(text)) }
  expect hear(edit reader, [:recall(1), :recall(2), :recall(3)])
    == ["Saved", "Saved", "no announcement"]
}

test "a field keeps the keys through a recall" {
  var page: List<Element> = [
    Element { id: 1, role: :text_box, label: "Find" },
    Element { id: 2, role: :text, text: "3 results", live: :polite },
  ]

  var reader = Reader.new(page)
  _ = reader.run(:focus(1))
  page[1].text = "12 results"
  _ = reader.update(page)
  recalled = reader.run(:recall(1))
  expect recalled.speech() == "12 results" and recalled.keys_go_to == 1
  refused = reader.run(:recall(2))
  expect is_refused(refused) and refused.keys_go_to == 1
}

test "recalled headers don't count as heard" {
  var reader = Reader.new(prices(["^Stock ^Bid ^Ask", ">Acme 30 31"]))
  _ = reader.run(:go_to(22))
  _ = reader.update(prices(["^Stock ^Bid ^Ask", ">Acme 30 32"]))
  _ = reader.update(prices(["^Stock ^Bid ^Ask", ">Acme 30 33"]))
  expect hear(edit reader, [:recall(2), :cell(:right)])
    == ["Prices, Acme, Ask, 32", "column 3, Ask, 33"]
}

test "recalled words don't count as having read the header that the cursor is in" {
  var page: List<Element> = [
    Element { id: 1, role: :table },
    Element { id: 10, parent: 1, role: :row },
    Element { id: 11, parent: 10, role: :row_header },
    Element { id: 2, parent: 11, role: :check_box, label: "Select" },
    Element { id: 3, parent: 11, role: :text, text: "Rome", live: :polite },
    Element { id: 12, parent: 10, role: :cell, text: "€49" },
  ]

  var reader = Reader.new(page)
  _ = reader.run(:next)
  page[4].text = "Vienna"
  _ = reader.update(page)
  expect hear(edit reader, [:recall(1), :cell(:right)])
    == ["Vienna", "column 2, Select Vienna, €49"]
}

test "a link that was read as one is still clicked after a recall" {
  var page = basket()
  var reader = Reader.new(page)
  expect hear(edit reader, [:go_to(4)]) == ["Remove Rome in May, link"]
  page[2].text = "3"
  _ = reader.update(page)
  recalled = reader.run(:recall(1))
  expect recalled.speech() == "Basket 3, link" and recalled.outline == 5
  expect reader.run(:activate).action == :click(4)
}

test "a click is still remembered after a recall" {
  var reader = Reader.new(person("Ann"))
  _ = hear(edit reader, [:go_to(2), :activate])
  _ = reader.update(person("Ann", "Deleting"))
  expect hear(edit reader, [:recall(1)]) == ["Deleting"]
  expect reader.update(person("Bob")).speech() == "Bob"
}

fn sign_in(role: Role, password: Str, status: Str) -> List<Element> {
  [
    Element { id: 1, role: :form, live: :polite },
    Element { id: 2, parent: 1, role, label: "Password", text: password },
    Element { id: 3, role: :text, text: status, live: :polite },
  ]
}

test "a password that was shown is never recalled, while its label and other messages are" {
  var reader = Reader.new(sign_in(:password_box, "on", ""))
  _ = reader.update(sign_in(:password_box, "on", "Wrong password"))
  _ = reader.update(sign_in(:text_box, "on", ""))
  expect hear(edit reader, [:recall(1)]) == ["Password, text box"]
  _ = reader.update(sign_in(:password_box, "on", ""))
  _ = reader.update([])
  expect hear(edit reader, [:recall(1), :recall(2), :recall(3)])
    == ["Password, password box", "Password, text box", "Wrong password"]
}

test "a name that a password was part of can't be recalled" {
  var page = sign_in(:text_box, "", "")
  page[0].live = none
  page[2] = Element { id: 3, role: :button, text: "Use", labelled_by: [3, 2], live: :polite }
  var reader = Reader.new(page)
  page[1].text = " open  sesame"
  expect reader.update(page).speech() == "Use open sesame, button"
  page[1].role = :password_box
  _ = reader.update(page)
  expect hear(edit reader, [:recall(1), :recall(2)]) == ["Use, button", "button"]
}

test "an empty field is recalled as blank, and one that holds that word isn't" {
  (password, recalled) = each(("", "Password, text box, blank"), ("blank", "Password, text box"))
  var reader = Reader.new(sign_in(:password_box, password, ""))
  _ = reader.update(sign_in(:text_box, password, ""))
  _ = reader.update(sign_in(:password_box, password, ""))
  expect reader.run(:recall(2)).speech() == recalled
}

test "a password that was shown and mended is announced, but never recalled" {
  var reader = Reader.new(sign_in(:password_box, "hunter22", ""))
  expect reader.update(sign_in(:text_box, "hunter22", "")).speech()
    == "Password, text box, hunter22"
  expect hear(edit reader, [:recall(1)]) == ["Password, text box"]
  _ = reader.update(sign_in(:text_box, "hunter2", ""))
  _ = reader.update(sign_in(:password_box, "hunter2", ""))
  _ = reader.update([])
  expect hear(edit reader, [:recall(1), :recall(2), :recall(3)])
    == ["Password, password box", "Password, text box", "Password, text box"]
}

test "an atomic region reads back what's typed in it, and is recalled without that" {
  var page: List<Element> = [
    Element { id: 1, role: :generic, live: :polite, is_atomic: true },
    Element { id: 2, parent: 1, role: :text_box, label: "Find" },
    Element { id: 3, parent: 1, role: :text, text: "3 results" },
  ]

  var reader = Reader.new(page)
  expect reader.run(:focus(2)).keys_go_to == 2
  page[1].text = "r"
  typed = reader.update(page)
  expect typed.speech() == "" and typed.keys_go_to == 2
  page[1].text = "ro"
  page[2].text = "12 results"
  counted = reader.update(page)
  expect counted.speech() == "Find, text box, ro, 12 results" and counted.phrases.is_empty()
  expect counted.keys_go_to == 2
  recalled = reader.run(:recall(1))
  expect recalled.speech() == "Find, text box, 12 results" and recalled.keys_go_to == 2
}

test "a header with a field's words is left out, and a message with the same words isn't" {
  var page: List<Element> = [
    Element { id: 1, role: :table },
    Element { id: 10, parent: 1, role: :row },
    Element { id: 11, parent: 10, role: :row_header },
    Element { id: 2, parent: 11, role: :text_box, label: "Key", text: "password" },
    Element { id: 12, parent: 10, role: :cell, text: "fair", live: :polite },
    Element { id: 3, role: :text, live: :polite },
  ]

  var reader = Reader.new(page)
  page[4].text = "weak"
  page[5].text = "Choose a stronger password"
  expect reader.update(page).speech() == "password, weak, Choose a stronger password"
  page[3].role = :password_box
  _ = reader.update(page)
  expect hear(edit reader, [:recall(1), :recall(2)]) == ["Choose a stronger password", "weak"]
}

test "an announcement of nothing but a field's words keeps its number, and is refused" {
  var page = with_status("") + [
    Element { id: 3, role: :cell, labelled_by: [4], live: :polite },
    Element { id: 4, role: :text_box, is_hidden: each(false, true) },
  ]

  var reader = Reader.new(page)
  page[1].text = "Saved"
  page[3].text = "hunter2"
  expect reader.update(page).speech() == "Saved, hunter2"
  expect is_refused(reader.run(:recall(1)))
  expect hear(edit reader, [:recall(2)]) == ["Saved"]
}

test "words from a field's parts are left out, and those from its inner controls stay" {
  (source, announced, recalled) = each(
    (2, "Go, button, Vi", "Go, button"),
    (3, "Go, button, Clear", "Go, button"),
    (4, "Go, button, Vienna", "Go, button, Vienna"),
  )

  var reader = Reader.new([])
  response = reader.update([
    Element { id: 1, role: :combo_box },
    Element { id: 2, parent: 1, role: :text, text: "Vi" },
    Element { id: 3, parent: 1, role: :button, label: "Clear", is_hidden: true },
    Element { id: 4, parent: 1, role: :option, text: "Vienna" },
    Element { id: 5, role: :button, text: "Go", described_by: [source], live: :urgent },
  ])

  expect response.speech() == announced and reader.run(:recall(1)).speech() == recalled
}

test "a field's value is left out even if it came by reference, and a progress bar's stays" {
  (role, recalled) = each((Role.slider, "slider"), (Role.progress_bar, "progress bar, 50%"))
  var reader = Reader.new([])
  response = reader.update([
    Element { id: 1, role, live: :urgent },
    Element { id: 2, parent: 1, role: :generic, labelled_by: [3] },
    Element { id: 3, role: :text, text: "50%" },
  ])

  expect response.speech() == "{role.spoken}, 50%" and reader.run(:recall(1)).speech() == recalled
}
