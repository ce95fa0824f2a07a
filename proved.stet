// Laws about a run of commands. This file is only here for its proofs, and users can't import it.
import ./element { Element, Id }
import ./page { Page, TreeError }
import ./passwords { is_inside_password_box }
import ./reader { Command, Reader }
import ./response { Response }

// Lists the ids of the items before a place, in the order that the toolkit gave them.
spec fn ids_before(page: Page, end: Int) -> [Id] {
  decreases max(end, 0)

  if end <= 0 { return [] }
  earlier = ids_before(page, end - 1)
  if page.has_item_at(end - 1) { earlier + [page.elements[end - 1].id] } else { earlier }
}

spec fn item_ids(page: Page) -> [Id] { ids_before(page, page.elements.size) }

// From the start, `next` reaches the items in order, and is then refused.
pub fn read_forward(edit reader: Reader) -> List<Id> {
  proved require reader.item_place() == -1

  claim result == item_ids((old reader).page)

  var reached = List<Id>()
  loop {
    invariant reached == ids_before(reader.page, reader.item_place() + 1)

    spec start = reader.item_place() + 1
    response = reader.run(:next)
    if response.obstacle is not none {
      proof passing_no_item(reader.page, start, reader.page.elements.size)
      return reached
    }

    reached.push(response.position?.element else panic("a move ends on an item"))
  }
}

// From anywhere, `last` and then `previous` reach the same items in reverse.
pub fn read_backward(edit reader: Reader) -> List<Id> {
  claim result.reversed() == item_ids((old reader).page)

  var reached = List<Id>(), response = reader.run(:last)
  spec var unread = reader.page.elements.size
  while response.obstacle is none {
    invariant identical(reader.page, (old reader).page) and response.position == reader.position()
    invariant ids_before(reader.page, unread) + reached.reversed() == item_ids(reader.page)
    invariant if response.obstacle is none {
      0 <= reader.item_place() < unread
        and reader.page.has_no_item_in(reader.item_place() + 1, unread)
    } else {
      unread >= 0 and reader.page.has_no_item_in(0, unread)
    }

    proof passing_no_item(reader.page, reader.item_place() + 1, unread)
    reached.push(response.position?.element else panic("a move ends on an item"))
    spec unread = reader.item_place()
    response = reader.run(:previous)
  }

  proof passing_no_item(reader.page, 0, unread)
  reached
}

// That list has each item once, and nothing else.
pub proof fn each_item_once(page: Page, at: Size) {
  require at < page.elements.size

  claim item_ids(page).count_of(page.elements[at].id) == if page.is_item(at) { 1 } else { 0 }

  counted_before(page, at, page.elements.size)
}

proof fn counted_before(page: Page, at: Size, end: Int) {
  require at < page.elements.size and 0 <= end <= page.elements.size

  claim ids_before(page, end).count_of(page.elements[at].id)
    == if at < end and page.is_item(at) { 1 } else { 0 }

  if end > 0 { counted_before(page, at, end - 1) }
}

proof fn passing_no_item(page: Page, start: Int, end: Int) {
  require 0 <= start <= end and page.has_no_item_in(start, end)

  claim ids_before(page, end) == ids_before(page, start)

  if start < end { passing_no_item(page, start, end - 1) }
}

// If a jump, `go_to` or `focus` outlines a link, `activate` clicks that link or nothing.
pub fn jump_and_activate(edit reader: Reader, command: Command) -> (Response, Response) {
  proved require command is :next_of(_) | :previous_of(_) | :go_to(_) | :focus(_)

  claim every element in reader.page.elements {
    if result.0.obstacle is none and result.0.outline == element.id and element.role is :link {
      result.1.action is none or result.1.action == :click(element.id)
    }
  }

  jump = reader.run(command)
  (jump, reader.run(:activate))
}

// Whatever an update announces, giving the same list again announces nothing.
pub fn update_twice(edit reader: Reader, elements: List<Element>) -> Response fails TreeError {
  claim if succeeds { result.announcements.is_empty() }

  _ = reader.update(elements)
  reader.update(elements)
}

// The lists differ only in a password box's text, and in the roles and words of what's inside one.
spec fn differ_in_passwords(one: [Element], other: [Element]) -> Bool {
  one.size == other.size and every at, element in other {
    element
      == if is_inside_password_box(one, at) {
        Element {
          ..one[at],
          role: element.role,
          text: element.text,
          label: element.label,
          labelled_by: element.labelled_by,
          description: element.description,
          described_by: element.described_by,
        }
      } else if one[at].role is :password_box {
        Element { ..one[at], text: element.text }
      } else {
        one[at]
      }
  }
}

type Outcome = accepted(Reader, Response?) | refused(TreeError)

fn loaded(elements: List<Element>) -> Outcome {
  :accepted(Reader.new(elements) catch error { return :refused(error) }, none)
}

fn updated(take reader: Reader, elements: List<Element>) -> Outcome {
  response = reader.update(elements) catch error { return :refused(error) }
  :accepted(reader, response)
}

// Whatever the passwords are, the reader ends up exactly the same. So does all that it ever says.
pub proof fn passwords_make_no_difference(
  reader: Reader,
  one: List<Element>,
  other: List<Element>,
) {
  require differ_in_passwords(one, other)

  claim if loaded(one) returns first and loaded(other) returns second { identical(first, second) }
  claim if updated(reader, one) returns first and updated(reader, other) returns second {
    identical(first, second)
  }

  prove passwords.erase(one) == passwords.erase(other)
}
