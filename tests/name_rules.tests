// Tries the rules about names on random pages, in which no two elements have the same words.
import browse { Element, Reader, Role }
import random
import ./model

fn page_of_unique_words(seed: u32) -> List<Element> {
  var rng = random.new(seed)
  model.random_page(edit rng).map(it => Element {
    ..it,
    role: if it.role is :password_box { :spin_button } else { it.role },
    text: if it.text.is_blank() { it.text } else { "text{it.id}" },
    label: if it.label == "" { "" } else { "label{it.id}" },
    is_hidden: it.is_hidden or it.id % 8 == 0,
  })
}

fn has_value(role: Role) -> Bool { model.fields.has(role) or role is :progress_bar }

// A plain, recursive account of one name.
type Naming { subject: Int, used: List<Int> = [], words: List<Text> = [] }

fn Naming.say(edit self, text: Str) {
  if not text.is_blank() { @words.push(text) }
}

fn Naming.follow(edit self, page: [Element], references: [Int]) {
  for id in references {
    if page.first_where(it => it.id == id) is some(label) { @read(page, label, false) }
  }
}

fn Naming.read(edit self, page: [Element], element: Element, follows_references: Bool) {
  if @used.has(element.id) { return }
  said_before = @words.size
  if follows_references and not has_value(element.role) { @follow(page, element.labelled_by) }
  if @words.size > said_before or @used.has(element.id) { return }
  @used.push(element.id)
  if (if has_value(element.role) { element.id == @subject } else { element.label != "" }) {
    @say(element.label)
  } else {
    @read_contents(page, element, follows_references)
  }
}

fn Naming.read_contents(edit self, page: [Element], element: Element, follows_references: Bool) {
  @say(element.text)
  for child in model.children(page, element.id) {
    if model.is_hidden(page, element.id) or not child.is_hidden {
      @read(page, child, follows_references)
    }
  }
}

fn plain_name(page: [Element], element: Element) -> Text {
  var naming = Naming { subject: element.id }
  naming.follow(page, element.labelled_by)
  if naming.words.is_empty() { naming.say(element.label) }
  if naming.words.is_empty()
      and not has_value(element.role)
      and not model.is_container(element.role) {
    naming.used = [element.id]
    naming.read_contents(page, element, true)
  }

  naming.words.join(" ")
}

test "every name agrees with a plain, recursive account" (seed: u32) {
  page = page_of_unique_words(seed)
  reader = Reader.new(page)
  for element in page {
    expect reader.name_of(element.id) == plain_name(page, element)
  }
}

test "hidden words are never spoken, unless a reference leads to them" (seed: u32) {
  page = page_of_unique_words(seed)
  referenced = page.flat_map(it => it.labelled_by + it.described_by + it.headers)
  unreferenced = page.filter(element => {
    hidden = model.lineage(page, element.id).filter(it => model.is_hidden(page, it.id))
    not hidden.is_empty() and not hidden.any(it => referenced.has(it.id))
  })

  var rng = random.new(seed), reader = Reader.new(page)
  for _ in 0..60 {
    words = reader.run(model.random_command(edit rng))
      .speech()
      .replace(",", "")
      .words()
      .map(it => Text(it))
    expect not unreferenced.any(it => words.has("text{it.id}") or words.has("label{it.id}"))
  }
}
