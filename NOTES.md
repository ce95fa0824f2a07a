# Notes

## Open questions
None.

## Rules that must always hold
1. Reading forward brings me to every exposed item exactly once, inner controls included, and reading backward brings me to the same ones in reverse.
2. I'm never taken to a hidden element, or to anything inside one, though it may name something that I am taken to.
3. As I move through a table, I hear each header that changed, and no other.
4. Labels that refer to each other never make my reader hang.
5. When what I was reading disappears, I'm put on something that's still there, if anything is.
6. My keys only go to an editable control that I chose and am still on, and I can always get them back.
7. My password is never spoken.
8. When I've just heard a link read as one, activating clicks that link or nothing.
9. Each piece of news is announced or counted exactly once, and an update that changes nothing announces nothing.
10. An announcement never moves my cursor, takes my keys or changes what I'd click.
11. No announcement gives my password or a hidden item.
12. Recalling never moves my cursor, takes my keys or changes what I'd click.
13. Recalling never tells me news that wasn't announced.
14. Recalling never speaks words that came from a field's value.
15. Unless I'm editing, no container or landmark around me is renamed in silence.
16. A cell never gets an unlisted header that's replaced in all its columns.

## Other rules
- Roles, states and notices are spoken in English.
- No move wraps around the page or a table.
- Only whitespace is blank. A text or a label of nothing but a zero-width space counts as words.
- Pieces of a name are joined with one space, so a toolkit shouldn't split a word between elements.
- A label's own `labelled_by` isn't followed, a reference to an unknown id is passed over, and no element is used twice in one name.
- A hidden label is read in full, and a visible one without its hidden parts.
- A field inside a label adds its value to other elements' names, but not to its own.
- A field or a list box that's inside what names or describes it adds its own `label` there, if it has one.
- Nothing inside a password box has a name or a description, or counts as a list item, a row or a cell. The box keeps its own name and description.
- A label on plain text, a paragraph, a list item or a row only counts toward another element's name.
- An image inside a link or a heading that's one item is read as part of its name, and jumps by image don't stop at it.
- A link, a heading, a cell or a list item that's between two controls is part of the outer one, so it isn't mentioned, clicked or jumped to with the inner one. If it's disabled, the inner one still is.
- A container inside a control stays part of it if its only controls are hidden, or inside an image, a separator or a progress bar.
- An inner control still adds to the name of what's around both controls, after the outer one's words, and to a name that refers to it directly. A hidden control that's used as a label is read in full, with any controls in it.
- A container that holds no items is never announced or jumped to.
- Each item in a heading or a link that has several mentions it, though only the innermost of each kind. A jump reads such a heading or link in full, and leaves the cursor on its first item.
- An update that takes away a link that was read as one, or takes the cursor's item out of it, speaks the item, even if that sounds the same.
- A jump backward from the middle of a table, a list or a landmark goes to the start of that one.
- From a whole item, the next word is its first, and the previous word is the last of the item before. An item without words counts as one word.
- Words end at spaces, and after punctuation other than a period, a comma, a colon, an underscore or an apostrophe. Punctuation and signs are kept. There's no dictionary, so Chinese and Thai go by character.
- A move by cell reads all of the cell, passes over holes, and keeps its column or row through a cell that spans several. In the direction of the move, it lands on the cell's first slot.
- An update that leaves the cursor in the same cell keeps it as far down and across that cell as it was. If the cell no longer reaches that far, it goes to the cell's first row or column.
- Moves by cell stay in one table until some other move lands on an item, even if they land on a nested table.
- Hiding a cell or a row doesn't shift the others. Hidden rows, and columns that no exposed cell is in, aren't counted.
- A hidden header only applies to a cell that lists it in `headers`, and replaces no other. Apart from that, hiding a cell or a row changes no cell's headers.
- A row span ends with its table, and a column span stops at a cell that hangs down from above.
- A later header row replaces an earlier one over the same columns, and likewise for rows. Two headers with the same words are still different headers.
- A header that's stepped off after being read only in part is announced in full.
- A header's label counts as read when it's spoken on the way in. What was read of a header is forgotten when the cursor moves to another cell, even one nested inside it, and when an update speaks the current item.
- A container's `is_disabled` covers everything inside it. Only controls and links are called "unavailable".
- A row, a list item or a cell gives its states and description even outside a table or a list. A paragraph never does.
- An update that takes the last state away from something around the cursor speaks just the item. One that puts a new element around the cursor speaks that element's states, but not the item.
- An update that replaces a container or a table's cell leaves and enters the containers inside it. One that replaces a row or a list item doesn't.
- A header that an update rewords waits until a move lands on an item, or an update speaks one, unless the user has just clicked.
- After a click, only an update's announcement of a reworded header ends the wait for one. A new header doesn't, and nor does one that has gone blank, or a command that stays on the item. Starting to edit a field isn't a click.
- An update that only renumbers the cursor's cell doesn't announce its new row or column.
- Moving onto a field doesn't start editing, and any move that's made ends it. So does focus on anything else, even an unknown element.
- If the cursor's element is still there after an update but isn't an item, the cursor goes to the item that it's now part of, or else to the first item in it.
- When an item goes, the cursor goes to a surviving element around it that's now one item with no others inside it, or else to the first item after the nearest earlier element that's still there, or else to the last item.
- An update speaks the current item again if its description has changed, unless it's being edited.
- After a page has had no items, the cursor starts ahead of the first one again.
- Names and states that change around a field while it's being edited aren't spoken when editing ends.
- A cell is never its own header, so a click inside a header isn't followed by that header's new words.
- An inner control isn't in its outer control's region, and isn't busy along with it.
- An item is busy or atomic if any exposed part of it is, whichever part has its live mark. That includes the parts of a password box.
- A region is known by its id. An item that gets another region is new to it, even if only a mark has changed.
- A region that was off was live then. So turning it polite or urgent announces just what that update changes in it.
- An atomic region with other news also gives the item that the cursor is on, even a field that's being edited.
- A live element that was an exposed part of an item was live then. So an empty polite text that's alone in a cell is announced when it gets words.
- A cell has no words if its name is blank, whatever its states and description.
- An item arrived busy if it was busy when the page was loaded, if it's in another region than before it became busy, or if it was removed, hidden or emptied in between. But a region that's silent when it first appears counts as having had its busy items, if they didn't arrive busy.
- A busy item that the cursor is on is still spoken when it changes.
- News that's passed over, because the cursor is on it or its region is off or new, isn't announced later.
- An announcement's names and headers may come from hidden elements, just as a move's may. A header that a cell lists twice is given once.
- A header that's news is announced, even if the same update speaks it as one of the cursor's headers.
- The last ten announcements can be recalled, as they were then but for a field's words, even if what they gave has since been hidden or removed. Of one update's, the last that's listed is the latest, so its urgent ones are the first to be forgotten.
- Words that a field's part gets by reference count as the field's, so they aren't recalled with that part. A hidden control inside a field is one of its parts, and so is a list box with no exposed controls.
- Recalled words don't count as read, so they never keep a header from being announced.
