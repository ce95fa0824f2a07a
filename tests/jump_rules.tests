// Tries every kind of jump, from every item of a random page.
import browse { Element, Reader, Role, Target }
import random
import ./helpers { walk }
import ./model

fn roles_of(target: Target) -> List<Role> {
  match target {
    :heading | :heading_at(_) => [:heading]
    :link => [:link]
    :control => model.controls
    :button => [:button]
    :field => model.fields
    :image => [:image]
    :list => [:list]
    :table => [:table]
    :landmark => [:banner, :navigation, :main, :sidebar, :footer, :search, :form, :region]
  }
}

const targets: List<Target> = [
  :heading,
  :heading_at(1),
  :heading_at(2),
  :link,
  :control,
  :button,
  :field,
  :image,
  :list,
  :table,
  :landmark,
]

// Returns the first item of each target that has one.
fn starts_of(page: [Element], target: Target) -> List<Int> {
  page
    .filter(it => roles_of(target).has(it.role))
    .filter(it => if target is :heading_at(level) { it.level == level } else { true })
    .filter_map(it => model.first_item_in(page, it.id))
}

test "a jump reaches the nearest start of its target, or else stays put" (seed: u32) {
  var rng = random.new(seed)
  page = model.random_page(edit rng)
  items = model.items_under(page, none)
  var reader = Reader.new(page)
  for target in targets {
    starts = starts_of(page, target)
    for at, item in items {
      ahead = items[at + 1..].first_where(it => starts.has(it))
      _ = reader.run(:go_to(item))
      forward = reader.run(:next_of(target))
      expect forward.position?.element == (ahead else item)
      expect forward.obstacle == if ahead is none { :none_ahead } else { none }

      behind = items[..at].last_where(it => starts.has(it))
      _ = reader.run(:go_to(item))
      backward = reader.run(:previous_of(target))
      expect backward.position?.element == (behind else item)
      expect backward.obstacle == if behind is none { :none_behind } else { none }
    }
  }
}

test "jumps reach the first item of every heading, in both directions" (seed: u32) {
  var rng = random.new(seed)
  page = model.random_page(edit rng)
  var starts = List<Int>(), begun = Set<Int>()
  for item in model.items_under(page, none) {
    headings = model.lineage(page, item).filter(it => it.role is :heading).map(it => it.id)
    if headings.any(id => not begun.has(id)) { starts.push(item) }
    begun.extend(headings)
  }

  var reader = Reader.new(page)
  forward = walk(edit reader, :next_of(:heading))
  expect forward.map(it => it.element) == starts
  expect forward.last_items(1) + walk(edit reader, :previous_of(:heading)) == forward.reversed()
}

test "each role is reached by its own targets, and no others" {
  role = each(Role.all)
  for target in targets {
    var reader = Reader.new([Element { id: 1, role, text: "a", level: 1 }])
    expect (reader.run(:next_of(target)).obstacle is none)
      == (roles_of(target).has(role) and target != :heading_at(2))
  }
}

test "going to an element reaches the item that it's part of, or else its first" (seed: u32) {
  var rng = random.new(seed)
  page = model.random_page(edit rng)
  var reader = Reader.new(page)
  for element in page {
    (expected, was_on) = (model.item_for(page, element.id), reader.position()?.element)
    response = reader.run(:go_to(element.id))
    expect response.position?.element == (expected else was_on)
    expect response.obstacle == if expected is none { :not_exposed } else { none }
  }
}
