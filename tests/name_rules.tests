// Tries the rules about names on random pages, in which no two elements have the same words.
import browse { Element, Phrase, Reader, Role }
import random
import ./model

fn page_of_unique_words(seed: u32) -> List<Element> {
  var rng = random.new(seed)
  model.random_page(edit rng).map(it => Element {
    ..it,
    role: if it.role is :password_box { :spin_button } else { it.role },
    text: if it.text.is_blank() { it.text } else { "text{it.id}" },
    label: if it.label == "" { "" } else { "label{it.id}" },
    is_hidden: it.is_hidden or it.id % 8 == 0,
  })
}

fn has_value(role: Role) -> Bool { model.fields.has(role) or role is :progress_bar }

fn is_in_inner_control(page: [Element], id: Int, outer: Int) -> Bool {
  model.given_lineage(page, id).any(it => model.outer_control(page, it)?.id == outer)
}

// A plain, recursive account of one name.
type Naming {
  subject: Int,
  used: List<Int> = [],
  words: List<Text> = [],
  is_around: Bool = false,  // The label that's being read is the subject, or is around it.
}

fn Naming.say(edit self, text: Str) {
  if not text.is_blank() { @words.push(text) }
}

fn Naming.follow(edit self, page: [Element], references: [Int]) {
  for id in references {
    if page.first_where(it => it.id == id) is some(label) {
      @is_around = model.given_lineage(page, @subject).any(it => it.id == id)
      @read(page, label, false)
    }
  }
}

fn Naming.read(edit self, page: [Element], element: Element, follows_references: Bool) {
  if @used.has(element.id) { return }
  if @is_around and is_in_inner_control(page, element.id, @subject) { return }
  said_before = @words.size
  if follows_references and not has_value(element.role) { @follow(page, element.labelled_by) }
  if @words.size > said_before or @used.has(element.id) { return }
  @used.push(element.id)
  is_own = element.id == @subject and (has_value(element.role) or element.role is :list_box)
  if is_own or (element.label != "" and not has_value(element.role)) {
    @say(element.label)
  } else {
    @read_contents(page, element, follows_references)
  }
}

fn Naming.read_contents(edit self, page: [Element], element: Element, follows_references: Bool) {
  @say(element.text)
  for child in model.children(page, element.id) {
    if model.is_hidden(page, element.id) or not child.is_hidden {
      @read(page, child, follows_references)
    }
  }
}

fn plain_name(page: [Element], element: Element) -> Text {
  var naming = Naming { subject: element.id }
  naming.follow(page, element.labelled_by)
  if naming.words.is_empty() { naming.say(element.label) }
  if naming.words.is_empty()
      and not has_value(element.role)
      and not model.is_container(element.role) {
    naming.used = [element.id]
    naming.read_contents(page, element, true)
  }

  naming.words.join(" ")
}

fn labelled_from_around(page: [Element]) -> List<Element> {
  page.map(element => {
    outermost = model.given_lineage(page, element.id).last_items(1).map(it => it.id)
    Element { ..element, labelled_by: outermost + element.labelled_by }
  })
}

test "every name agrees with a plain, recursive account" (seed: u32) {
  first = page_of_unique_words(seed)
  for page in [first, labelled_from_around(with_more_controls(first))] {
    reader = Reader.new(page)
    for element in page {
      expect reader.name_of(element.id) == plain_name(page, element)
    }
  }
}

test "hidden words are never spoken, unless a reference leads to them" (seed: u32) {
  page = page_of_unique_words(seed)
  unreferenced = page.filter(it => model.is_hidden_and_unreferenced(page, it.id))
  var rng = random.new(seed), reader = Reader.new(page)
  for _ in 0..60 {
    words = reader.run(model.random_command(edit rng))
      .speech()
      .replace(",", "")
      .words()
      .map(it => Text(it))
    expect not unreferenced.any(it => words.has("text{it.id}") or words.has("label{it.id}"))
  }
}

// Random pages have few list boxes, and few controls inside others.
fn with_more_controls(page: [Element]) -> List<Element> {
  page.map(it => match it.role {
    :list => Element { ..it, role: :list_box }
    :heading => Element { ..it, role: :combo_box }
    :list_item | :cell => Element { ..it, role: :option }
    else => it
  })
}

// Returns true for all that's in a control's inner controls, and for a list box and its contents.
fn is_left_out_of_own_name(page: [Element], id: Int, subject: Element) -> Bool {
  if subject.role is not :list_box { return is_in_inner_control(page, id, subject.id) }
  model.given_lineage(page, id).any(it => it.id == subject.id)
}

fn name_and_descriptions(page: [Element], id: Int) -> (Text?, List<Phrase>) {
  var reader = Reader.new(copy page)
  (reader.name_of(id), reader.run(:go_to(id)).phrases.filter(it => it.kind is :description))
}

test "inner controls and a list box's contents add nothing to their owner's name from around" (
  seed: u32,
) {
  first = with_more_controls(page_of_unique_words(seed))
  for subject in first.filter(it => model.is_control(it.role) or it.role is :list_box) {
    left_out = first.map(it => it.id).filter(id => is_left_out_of_own_name(first, id, subject))
    for around in model.given_lineage(first, subject.id) {
      page = first.map(it => if it.id == subject.id {
        Element { ..it, labelled_by: [around.id], described_by: [around.id] }
      } else {
        Element { ..it, labelled_by: [], described_by: [] }
      })

      reworded = page.map(it => if left_out.has(it.id) {
        label = if it.id == subject.id { it.label } else { it.label.replace("label", "other") }
        Element { ..it, text: it.text.replace("text", "other"), label }
      } else {
        it
      })

      expect name_and_descriptions(reworded, subject.id) == name_and_descriptions(page, subject.id)
    }
  }
}
