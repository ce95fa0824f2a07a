# Reviews

## 2027-01-07, of d64eac7
I read all of the package's code and claims, and called it from a separate project. I tried:
- showing, hiding, editing, replacing and masking a password, and then recalling
- labels that wrap their field, links that hold a heading or a control, and toasts under the cursor
- words in several scripts, odd spaces and emoji, forward and backward
- 40,000 random pages of ten updates each. Repeating an update always said nothing, and `:where_am_i` always matched a new reader's
- tall and wide tables and a chat of 200,000 elements. No command took over 12 ms, and no update over 0.2 s, except 4.6 s with every cell its own region
- the README's example and the demo, which both work

### Bugs, worst first
**1. A masked password is spoken by `:recall`, though it never changed.** Load this page:
```stet
Element { id: 1, role: :form, live: :polite },
Element { id: 2, parent: 1, role: :password_box, label: "Password", text: "hunter2" },
Element { id: 3, parent: 2, role: :text, text: "Enter your password", is_hidden: true },
```
Update it to make 2 a `:text_box`, which announces "Password, text box, hunter2". Update it to hide the form, as when a dialog closes. Update it to expose the form, with 2 a `:password_box` again. Run `:recall(1)`.
- Right answer: "no announcement", as it is without element 3. Rule 7 in NOTES.md says that my password is never spoken, and README.md says that once a field becomes a password box, an announcement with its words is refused. This isn't one of the gaps that NOTES.md names, since the field is never edited, removed or replaced.
- It said: "Password, text box, hunter2".
- The password is also spoken if 3 is an exposed button labelled "Clear".
- It's also spoken with the form exposed throughout, if 3 is a hidden image labelled "Caps Lock is on". Show the password, `:focus(2)`, expose the image, mask the password, and recall.

**2. A combo box inside its own label is named by all of its options.** This is HTML's `<label>City <select>…</select></label>`. Load it, and run `:focus(2)`:
```stet
Element { id: 1, role: :generic, text: "City" },
Element { id: 2, parent: 1, role: :combo_box, text: "Vi", labelled_by: [1], is_expanded: true },
Element { id: 3, parent: 2, role: :list_box },
Element { id: 4, parent: 3, role: :option, text: "Vienna" },
Element { id: 5, parent: 3, role: :option, text: "Vilnius" },
```
- Right answer: "City, combo box, Vi, expanded, editing", as it is when the label is beside the box. README.md says that an inner control adds nothing to the outer one's words. NOTES.md lets it add to the name of what's around both, but this is the outer control's own name.
- It said: "City Vienna Vilnius, combo box, Vi, expanded, editing", and `name_of(2)` is "City Vienna Vilnius". With 200 countries, the user hears 2 KB of names before the role and the value.
- A `:list_box` inside its own label is much the same: "Size Small Large list box, Small, option".

**3. No command speaks the description of a link that holds just a heading.** Load this page, and run `:next_of(:link)`:
```stet
Element { id: 1, role: :link, description: "Charges your card" },
Element { id: 2, parent: 1, role: :heading, level: 2, text: "Upgrade" },
```
- Right answer: speech that ends with "Charges your card". element.stet says that a description is spoken last. It is if 2 is a text, or if the link has a second item after the heading.
- It said: "Upgrade, heading level 2, link". So did `:first`, `:go_to(1)`, `:focus(1)`, `:repeat` and `:where_am_i`. `:activate` then clicks the link, with the warning unheard.
- A heading that holds just a link loses its description in the same way.

### For the owner to decide
I saw each of these. They follow README.md, NOTES.md or a ticket, but could hurt a user.
1. **Should a shown password be kept for recall at all?** In a polite form, show "hunter2". Then type "!" or clear the field, and mask it. `:recall(1)` says "Password, text box, hunter2". It can also be recalled after the field is removed, or replaced by a password box with a new id. Marking the field `live: :off` prevents these and bug 1, but only if the toolkit knows to.
2. **Should masking withhold other messages?** The password is "password", it's showing, and it's marked off. "Choose a stronger password" is announced, and the field is masked. `:recall(1)` says "no announcement", though the password was never announced.
3. **Should a toast that the cursor lands on be kept for recall?** A page has the button "Delete", and then an urgent text that once announced "Saved". After a click, an update hides the button and makes the text "Could not delete". The cursor lands on it, so it's spoken, but not as an announcement. Once it has gone, `:recall(1)` says "Saved".
4. **Should urgent announcements be the first to be forgotten?** One update announces an urgent "Connection lost" and ten polite changes. No number recalls "Connection lost".
5. **Should a link that holds just one control be clickable?** A link labelled "Rome in May" holds only the button "Remove". A jump to the link, `:go_to` and `:focus` all say "Remove, button, Rome in May, link", and `:activate` then clicks Remove. Nothing clicks the link.
6. **Should a link inside a control be reachable?** The check box "I accept the" holds the link "terms". Jumps by link pass over it. `:focus` on the link, and then `:activate`, clicks the check box.
7. **Should a link that was read as one be spoken again if it changes?** A jump says "Remove Rome in May, link", and an update changes the text to "Oslo in June". Nothing is said, and `:activate` clicks the link.
8. **Should a header that loses a word count as heard?** A row header holds a check box and "Invoice not paid", and a move by cell reads both. An update makes it "Invoice paid", and says nothing. Nor does the move to the next cell.

## 2027-01-07, a second review, of 5c6ae3c
The code is the same as above. I read it, called it from a separate project, and tried what that review didn't:
- stacked, repeated, spanning and hidden headers. In every table of two columns and three to five rows of column headers and cells, I compared a wide cell below them with two narrow ones, which showed bug 3 again
- updates that merge or split a live item, rename a container, or change the field that's being edited
- fields with icons or an empty popup, cells that hold several groups, nested links and empty anchors
- 8,000 random pages, each through 40 commands and updates. Neither plain wrappers nor empty hidden elements changed any response
- 100,000 live items with the same words and huge or negative ids, reversed and made busy, and texts of 100,000 flags, accents or joined emoji. No update or command took over 40 ms

The tables below are written for `table_of` in tests/helpers.tests.

### Bugs, worst first
**1. A live text's news is lost if the control beside it goes in the same update.** Load this page:
```stet
Element { id: 1, role: :link },
Element { id: 2, parent: 1, role: :text, text: "Uploading", live: :polite },
Element { id: 3, parent: 1, role: :button, text: "Cancel" },
```
In one update, make 2 "Upload failed", and remove 3.
- Right answer: the announcement "Upload failed, link", as it is if Cancel stays, or was never there. The text is exposed and polite throughout, and its words change. By the letter of the rules, the mark now counts as the link's, so the link is a new region. But that silence is meant for a chat's history, and no owner would want it to swallow a failure. NOTES.md already rules out the loss in the other direction, where a part becomes an item.
- It said nothing, and `:recall(1)` said "no announcement".
- The same happens in a heading, whether 3 is removed or hidden. And just adding Cancel announces "Uploading, link", though that hasn't changed.

**2. A label inside a field is spoken as the field's value.** This is a combo box whose search has no matches. Load it, and run `:focus(1)`:
```stet
Element { id: 1, role: :combo_box, label: "City", text: "Vix" },
Element { id: 2, parent: 1, role: :list_box, label: "Suggestions" },
```
- Right answer: the value "Vix", as it is while the list box has an option. README.md says that a field's text is its value. The empty list box is part of the item, but its label is neither shown nor typed.
- It said: "City, combo box, Vix Suggestions, editing", with "Vix Suggestions" as one `:value` phrase. With the text cleared, the value is "Suggestions".
- An empty text box labelled "Amount", holding an image labelled "Warning", says "Amount, text box, Warning". It doesn't say "blank", so it sounds filled in.

**3. A wide cell brings back a header that was replaced.** Load `table_of(["^Room|| ^Morning", "Yoga", "^Evening", "A Judo", "Closed+"])`. Its second column reads Morning, Yoga, Evening, Judo, and "Closed" is under both columns. `:go_to(42)` ends with "Evening, Judo". Then run `:cell(:down)`.
- Right answer: "row 5, column 1, Room, Closed". NOTES.md says that a later header replaces an earlier one over the same columns, and rule 3 allows no other header. If "Closed" is two cells, neither has Morning.
- It said: "row 5, column 1, Morning, Room, Closed", so the user takes it to be closed in the morning. `:where_am_i` gives both Morning and Evening.
- No header has to span. In `table_of(["^Starters ^Wine", "Soup ^Red", "^Mains Rioja", "Pie Merlot", "Ask+"])`, moving down from Pie says "row 5, Starters, Wine, Red, Ask".

### For the owner to decide
I saw each of these. No written rule forbids them, but they could hurt a user.
1. **Should a container that's renamed around the cursor be spoken?** A dialog labelled "Delete Ann?" holds the button "Yes". After a click, an update makes the label "Delete Bob?", and says nothing. `:focus` and `:repeat` say just "Yes, button", and `:activate` clicks it again. A ticket closed this gap for row headers.
2. **Should a field's changes be spoken while it has the keys, if they aren't typing?** Moving a slider from 5 to 6 says nothing, even if it's urgent, and `:stop_editing` says just "browsing". A password box labelled "PIN" can also become a text box labelled "Message to all" in silence, and keep the keys.
3. **Should a move by cell give the containers of all the cell's items?** A cell holds the group "Outbound" with "09:00", and the invalid group "Return", described as "Sold out", with "17:00". The move says "Outbound group, 09:00, 17:00", so both times sound outbound.
4. **What should be clicked after a move by cell?** The move says "Delete, button, Details, link", and `:activate` clicks Delete, though the link was heard last.
5. **Should a section lend its header to the next?** In `table_of(["^Name ^Sum", "^Overdue+", "Ann 5", "^Paid+", "Bob 7"])`, the cursor is on Bob. Removing Ann's row says "Overdue", and Bob is then both Overdue and Paid. If the row "Paid" is hidden instead, he's just Overdue.
6. **Should a later header row replace one with other spans?** In `table_of(["^Sat+ ^Sun", "a b c", "^Mon ^Tue+", "d e f"])`, d has the headers "Sat, Mon", and e has "Sat, Tue". NOTES.md can be read as ruling this out.
7. **Should an announcement leave out a header of which it gave only a part?** In a polite table, the row header "Bolt" holds a trend icon. An update that changes the icon and the price says "Stock, falling, image, Bid, 5", and never says which stock.
8. **Should `:go_to` an empty element go to the next item?** A skip link's target is often an empty anchor. Going to one is refused with "nothing to read", and the cursor stays on the link.
9. **Should a password box's own label and buttons survive inside it?** One that's labelled by a text inside it has no name. `:focus` on a Show button inside it says "PIN, password box, editing", and `:activate` doesn't click the button.
