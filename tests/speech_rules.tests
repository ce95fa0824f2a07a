// Tries what's said of items and containers on random pages. The claims only cover a response's
// headers, so they'd all hold if it described the wrong item, or nothing.
import browse { Element, Reader, Response }
import random
import ./helpers { said }
import ./model
import ./table_model { around, count_kept }

// Gives each element words of its own, and each container a label.
fn told_apart(page: [Element]) -> List<Element> {
  page.map(it => if model.is_container(it.role) {
    Element { ..it, label: "container{it.id}", labelled_by: [] }
  } else {
    Element { ..it, text: if it.text.is_blank() { it.text } else { "text{it.id}" } }
  })
}

test "a step onto an item ends with its description, which starts with its own words" (seed: u32) {
  var rng = random.new(seed)
  page = told_apart(model.random_page(edit rng))
  var reader = Reader.new(page)
  for id in model.items_under(page, none) {
    item = model.lineage(page, id)[0]
    name = reader.name_of(id) else panic("an item is on the page")
    words = if model.is_one_item(page, item) { name } else { item.text }
    step = reader.run(:next)
    alone = reader.run(:repeat)
    expect step.phrases.last_items(alone.phrases.size) == alone.phrases
    if words != "" { expect said(alone, [:name]).first() == words }
  }
}

fn expect_change(response: Response, before: [Element], after: [Element]) {
  kept = count_kept(before, after)
  left = before[kept..].filter(it => model.is_container(it.role))
  entered = after[kept..].filter(it => model.is_container(it.role))
  expect said(response, [:left]) == left.reversed().map(it => "out of {it.role.spoken}")
  expect said(response, [:entered]).map(text => Text(text.cut(' ').0))
    == entered.map(it => it.label)
}

test "just the containers that were left or entered are announced, in order" (seed: u32) {
  var rng = random.new(seed)
  var page = told_apart(model.random_page(edit rng))
  var reader = Reader.new(page), cells = table_model.areas(page).keys()
  for step in 1..=80 {
    before = around(page, cells, reader)
    response = if step % 8 == 0 {
      page = told_apart(model.changed_page(edit rng, page))
      cells = table_model.areas(page).keys()
      reader.update(page)
    } else {
      reader.run(model.random_command(edit rng))
    }

    expect_change(response, before, around(page, cells, reader))
  }
}
