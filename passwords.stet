// Erases the passwords from a toolkit's list before anything else reads it. The reader then holds
// none, so no code, now or later, can speak one.
import ./element { Element, Id }

internal spec fn is_inside_password_box(elements: [Element], at: Int) -> Bool {
  decreases max(at, 0)

  0 <= at < elements.size and any above in 0..at {
    elements[at].parent == elements[above].id
      and (elements[above].role is :password_box or is_inside_password_box(elements, above))
  }
}

// A password box loses only its text. What's inside one loses its labels, descriptions and roles
// too, since a toolkit may draw each character as an element of its own, and some roles are
// counted.
spec fn erased_at(given: [Element], at: Int) -> Element {
  require 0 <= at < given.size

  element = given[at]
  if is_inside_password_box(given, at) {
    Element {
      ..element,
      role: :generic,
      text: "",
      label: "",
      labelled_by: [],
      description: "",
      described_by: [],
    }
  } else if element.role is :password_box {
    Element { ..element, text: "" }
  } else {
    element
  }
}

spec fn is_erased(kept: [Element], given: [Element]) -> Bool {
  kept.size == given.size and every at in 0..given.size { kept[at] == erased_at(given, at) }
}

spec fn is_secret(elements: [Element], at: Int) -> Bool {
  0 <= at < elements.size
    and (elements[at].role is :password_box or is_inside_password_box(elements, at))
}

internal fn erase(take elements: List<Element>) -> List<Element> {
  claim is_erased(result, old elements)

  spec given = elements
  var secret = Set<Id>()
  for at in 0..elements.size {
    invariant every done in 0..at { elements[done] == erased_at(given, done) }
    invariant every done in 0..at {
      if is_secret(given, done) { secret.has(given[done].id) }
    }

    invariant every id in secret {
      any done in 0..at { given[done].id == id and is_secret(given, done) }
    }

    edit element = elements[at]
    is_inside = element.parent is some(parent) and secret.has(parent)
    prove is_inside == is_inside_password_box(given, at)
    if not is_inside and element.role is not :password_box { continue }
    secret.add(element.id)
    element.text = ""
    if is_inside {
      element.role = :generic
      element.label = ""
      element.labelled_by = []
      element.description = ""
      element.described_by = []
    }
  }

  elements
}
