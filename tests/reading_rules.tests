// Tries the rules about reading by item and by word on random pages.
import browse { Reader }
import random
import ./helpers { walk }
import ./model

test "reading forward reaches each item once, and reading backward reverses that" (seed: u32) {
  var rng = random.new(seed)
  page = model.random_page(edit rng)
  var reader = Reader.new(page)
  forward = walk(edit reader, :next)
  expect forward.map(it => it.element) == model.items_under(page, none)
  expect forward.last_items(1) + walk(edit reader, :previous) == forward.reversed()
}

test "reading forward by word reaches each word once, and reading backward reverses that" (
  seed: u32,
) {
  var rng = random.new(seed)
  page = model.random_page(edit rng)
  var reader = Reader.new(page)
  forward = walk(edit reader, :next_word)
  expect Set.of(forward).size == forward.size
  expect forward.filter(it => (it.word else 0) == 0).map(it => it.element)
    == model.items_under(page, none)
  expect forward.last_items(1) + walk(edit reader, :previous_word) == forward.reversed()
}

// This doesn't ask the model what an item is, so that it can't share a mistake with the code.
test "every exposed control is reached, unless it's in a graphic or a password box" (seed: u32) {
  var rng = random.new(seed)
  page = model.random_page(edit rng)
  var reader = Reader.new(page)
  reached = walk(edit reader, :next).map(it => it.element)
  for control in page.filter(it => model.is_control(it.role)) {
    is_shut_in = model.given_lineage(page, control.id)[1..].any(it => {
      it.role is :password_box | :image | :separator | :progress_bar
    })

    expect reached.has(control.id) == not (is_shut_in or model.is_hidden(page, control.id))
  }
}
