# Reviews

## 2027-01-07, of d64eac7
I read all of the package's code and claims, and called it from a separate project. I tried:
- showing, hiding, editing, replacing and masking a password, and then recalling
- labels that wrap their field, links that hold a heading or a control, and toasts under the cursor
- words in several scripts, odd spaces and emoji, forward and backward
- 40,000 random pages of ten updates each. Repeating an update always said nothing, and `:where_am_i` always matched a new reader's
- tall and wide tables and a chat of 200,000 elements. No command took over 12 ms, and no update over 0.2 s, except 4.6 s with every cell its own region
- the README's example and the demo, which both work

### Bugs, worst first
**1. A masked password is spoken by `:recall`, though it never changed.** Load this page:
```stet
Element { id: 1, role: :form, live: :polite },
Element { id: 2, parent: 1, role: :password_box, label: "Password", text: "hunter2" },
Element { id: 3, parent: 2, role: :text, text: "Enter your password", is_hidden: true },
```
Update it to make 2 a `:text_box`, which announces "Password, text box, hunter2". Update it to hide the form, as when a dialog closes. Update it to expose the form, with 2 a `:password_box` again. Run `:recall(1)`.
- Right answer: "no announcement", as it is without element 3. Rule 7 in NOTES.md says that my password is never spoken, and README.md says that once a field becomes a password box, an announcement with its words is refused. This isn't one of the gaps that NOTES.md names, since the field is never edited, removed or replaced.
- It said: "Password, text box, hunter2".
- The password is also spoken if 3 is an exposed button labelled "Clear".
- It's also spoken with the form exposed throughout, if 3 is a hidden image labelled "Caps Lock is on". Show the password, `:focus(2)`, expose the image, mask the password, and recall.

**2. A combo box inside its own label is named by all of its options.** This is HTML's `<label>City <select>…</select></label>`. Load it, and run `:focus(2)`:
```stet
Element { id: 1, role: :generic, text: "City" },
Element { id: 2, parent: 1, role: :combo_box, text: "Vi", labelled_by: [1], is_expanded: true },
Element { id: 3, parent: 2, role: :list_box },
Element { id: 4, parent: 3, role: :option, text: "Vienna" },
Element { id: 5, parent: 3, role: :option, text: "Vilnius" },
```
- Right answer: "City, combo box, Vi, expanded, editing", as it is when the label is beside the box. README.md says that an inner control adds nothing to the outer one's words. NOTES.md lets it add to the name of what's around both, but this is the outer control's own name.
- It said: "City Vienna Vilnius, combo box, Vi, expanded, editing", and `name_of(2)` is "City Vienna Vilnius". With 200 countries, the user hears 2 KB of names before the role and the value.
- A `:list_box` inside its own label is much the same: "Size Small Large list box, Small, option".

**3. No command speaks the description of a link that holds just a heading.** Load this page, and run `:next_of(:link)`:
```stet
Element { id: 1, role: :link, description: "Charges your card" },
Element { id: 2, parent: 1, role: :heading, level: 2, text: "Upgrade" },
```
- Right answer: speech that ends with "Charges your card". element.stet says that a description is spoken last. It is if 2 is a text, or if the link has a second item after the heading.
- It said: "Upgrade, heading level 2, link". So did `:first`, `:go_to(1)`, `:focus(1)`, `:repeat` and `:where_am_i`. `:activate` then clicks the link, with the warning unheard.
- A heading that holds just a link loses its description in the same way.

### For the owner to decide
I saw each of these. They follow README.md, NOTES.md or a ticket, but could hurt a user.
1. **Should a shown password be kept for recall at all?** In a polite form, show "hunter2". Then type "!" or clear the field, and mask it. `:recall(1)` says "Password, text box, hunter2". It can also be recalled after the field is removed, or replaced by a password box with a new id. Marking the field `live: :off` prevents these and bug 1, but only if the toolkit knows to.
2. **Should masking withhold other messages?** The password is "password", it's showing, and it's marked off. "Choose a stronger password" is announced, and the field is masked. `:recall(1)` says "no announcement", though the password was never announced.
3. **Should a toast that the cursor lands on be kept for recall?** A page has the button "Delete", and then an urgent text that once announced "Saved". After a click, an update hides the button and makes the text "Could not delete". The cursor lands on it, so it's spoken, but not as an announcement. Once it has gone, `:recall(1)` says "Saved".
4. **Should urgent announcements be the first to be forgotten?** One update announces an urgent "Connection lost" and ten polite changes. No number recalls "Connection lost".
5. **Should a link that holds just one control be clickable?** A link labelled "Rome in May" holds only the button "Remove". A jump to the link, `:go_to` and `:focus` all say "Remove, button, Rome in May, link", and `:activate` then clicks Remove. Nothing clicks the link.
6. **Should a link inside a control be reachable?** The check box "I accept the" holds the link "terms". Jumps by link pass over it. `:focus` on the link, and then `:activate`, clicks the check box.
7. **Should a link that was read as one be spoken again if it changes?** A jump says "Remove Rome in May, link", and an update changes the text to "Oslo in June". Nothing is said, and `:activate` clicks the link.
8. **Should a header that loses a word count as heard?** A row header holds a check box and "Invoice not paid", and a move by cell reads both. An update makes it "Invoice paid", and says nothing. Nor does the move to the next cell.
