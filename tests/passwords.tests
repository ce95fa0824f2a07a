import browse { Element, Reader, Role }
import random
import ./helpers { hear }
import ./model

test "what's inside a password box isn't a name or a header, whatever it's labelled" {
  var reader = Reader.new([
    Element { id: 1, role: :password_box, label: "PIN", text: "12" },
    Element { id: 2, parent: 1, role: :text, label: "34" },
    Element { id: 3, role: :table },
    Element { id: 4, parent: 3, role: :row },
    Element { id: 5, parent: 4, role: :cell, text: "a", headers: [1, 2] },
  ])

  expect reader.name_of(2) == ""
  expect hear(edit reader, [:last]) == ["table with 1 row and 1 column, row 1, column 1, PIN, a"]
}

test "a password's characters aren't counted as the items of a list around it" {
  var reader = Reader.new([
    Element { id: 1, role: :list },
    Element { id: 2, parent: 1, role: :password_box, label: "PIN" },
    Element { id: 3, parent: 2, role: :list_item, text: "1" },
    Element { id: 4, parent: 2, role: :list_item, text: "2" },
  ])

  expect hear(edit reader, [:next]) == ["list with 0 items, PIN, password box"]
}

// Puts a password wherever a toolkit might, and gives each box a child for each character.
fn with_password(page: [Element], password: Str, role: Role) -> List<Element> {
  references = List.filled_by(password.size, id => id)
  var changed = List<Element>()
  for element in page {
    if model.given_lineage(page, element.id)[1..].any(it => it.role is :password_box) {
      changed.push(Element {
        ..element,
        text: password,
        label: password,
        labelled_by: references,
        description: password,
        described_by: references,
      })
    } else if element.role is :password_box {
      changed.push(Element { ..element, text: password })
      for at, character in password.char_list() {
        id = 100 * (element.id + 1) + at
        changed.push(Element { id, parent: element.id, role, label: "{character}" })
      }
    } else {
      changed.push(element)
    }
  }

  changed
}

test "no response depends on a password, even as it's typed" (seed: u32) {
  var rng = random.new(seed)
  var page = model.random_page(edit rng)

  // Half of the time, the characters have a role that something around the box counts.
  counted = model.pick<Role>(edit rng, [:list_item, :row, :cell])
  role = if rng.below(2) == 0 { counted } else { model.pick(edit rng, Role.all) }
  var one = Reader.new(with_password(page, "", role))
  var other = Reader.new(with_password(page, "hun", role))
  for typed in 4..=8 {
    for element in page { expect one.name_of(element.id) == other.name_of(element.id) }
    for _ in 0..20 {
      command = model.random_command(edit rng)
      expect one.run(command) == other.run(command)
    }

    page = model.changed_page(edit rng, page)
    expect one.update(with_password(page, "", role))
      == other.update(with_password(page, "hunter 2"[..typed], role))
  }
}
