// What a toolkit says about each element of its tree.

// The toolkit's own number for an element. An element keeps its id from one update to the next.
pub type Id = Int

// How the cursor treats the elements that have a role.
internal type Kind =
  | plain      // Only its text and its contents are read.
  | container  // The same, but entering and leaving it are announced.
  | landmark   // A container that marks a main part of the page.
  | cell       // One item, unless there are items inside it.
  | span       // One item, unless there's a control, a link, a heading or a cell inside it.
  | graphic    // Always one item.
  | gauge      // Always one item, whose text is its value.
  | button     // A control that's clicked, and whose text is its name.
  | field      // A control that takes keys, and whose text is its value.

pub table Role  | kind: Kind | spoken: Str {
  generic       | :plain     | ""
  text          | :plain     | ""
  paragraph     | :plain     | ""
  list_item     | :plain     | ""
  row           | :plain     | ""
  list          | :container | "list"
  table         | :container | "table"
  group         | :container | "group"
  dialog        | :container | "dialog"
  article       | :container | "article"
  figure        | :container | "figure"
  quote         | :container | "quote"
  toolbar       | :container | "toolbar"
  menu          | :container | "menu"
  tab_list      | :container | "tab list"
  tab_panel     | :container | "tab panel"
  list_box      | :container | "list box"
  banner        | :landmark  | "banner"
  navigation    | :landmark  | "navigation"
  main          | :landmark  | "main content"
  sidebar       | :landmark  | "sidebar"
  footer        | :landmark  | "footer"
  search        | :landmark  | "search"
  form          | :landmark  | "form"
  region        | :landmark  | "region"
  cell          | :cell      | ""
  column_header | :cell      | "column header"
  row_header    | :cell      | "row header"
  heading       | :span      | "heading"
  link          | :span      | "link"
  image         | :graphic   | "image"
  separator     | :graphic   | "separator"
  progress_bar  | :gauge     | "progress bar"
  button        | :button    | "button"
  check_box     | :button    | "check box"
  radio_button  | :button    | "radio button"
  switch        | :button    | "switch"
  tab           | :button    | "tab"
  menu_item     | :button    | "menu item"
  option        | :button    | "option"
  text_box      | :field     | "text box"
  password_box  | :field     | "password box"
  combo_box     | :field     | "combo box"
  spin_button   | :field     | "spin button"
  slider        | :field     | "slider"
}

internal fn Role.has_value(self) -> Bool { @kind is :gauge | :field }

internal fn Role.is_container(self) -> Bool { @kind is :container | :landmark }

// Returns true if its states and description are spoken when the cursor comes into it.
internal fn Role.frames_items(self) -> Bool {
  @is_container() or @kind is :cell or self is :row | :list_item
}

internal fn Role.is_control(self) -> Bool { @kind is :button | :field }

internal fn Role.is_operable(self) -> Bool { @is_control() or self is :link }

pub type Level = Int where it >= 1
pub type Span = u32 where it >= 1
pub type Checked = no | yes | partly

// Whether changes in an element are announced. One that's off is silent inside another that isn't.
pub type Live = polite | urgent | off

pub data Element {
  id: Id,
  parent: Id? = none,  // This is none at the top of the page.
  role: Role,
  text: Text = "",  // What it shows ahead of its children. For a field, that's its value.
  label: Text = "",  // A name that isn't shown, such as an image's alternative text.
  labelled_by: List<Id> = [],  // The elements whose text names it. They may be hidden.
  description: Text = "",  // Help or an error message, which is spoken last.
  described_by: List<Id> = [],  // The elements whose text replaces that description.
  is_hidden: Bool = false,  // This hides everything inside it too.
  is_disabled: Bool = false,  // This disables everything inside it too.
  is_read_only: Bool = false,
  is_required: Bool = false,
  is_invalid: Bool = false,
  is_selected: Bool = false,
  is_visited: Bool = false,
  is_expanded: Bool? = none,  // This is none if it can't be expanded.
  checked: Checked? = none,   // On a button, this makes it one that stays pressed.
  level: Level? = none,       // A heading's level.
  row_span: Span = 1,
  column_span: Span = 1,
  headers: List<Id> = [],   // A cell's headers, if its position doesn't tell. They may be hidden.
  live: Live? = none,       // This makes it a region, whose changes are announced.
  is_atomic: Bool = false,  // If it's live, it's read in full when it appears or has news.
  is_busy: Bool = false,    // Nothing in it is announced until this ends.
}
