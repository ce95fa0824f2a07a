# Notes

## Rules that must always hold
1. Reading forward brings me to every exposed item exactly once, inner controls included, and reading backward brings me to the same ones in reverse.
2. I'm never taken to a hidden element, or to anything inside one, and no announcement gives one, though it may name or head something that I do hear.
3. As I move through a table, I hear each header that changed, and no other.
4. A cell never gets an unlisted header that's replaced in all its columns.
5. Labels that refer to each other never make my reader hang.
6. When what I was reading disappears, I'm put on something that's still there, if anything is.
7. Unless I'm editing, no container or landmark around me is renamed in silence.
8. My keys only go to an editable control that I chose and am still on, and I can always get them back.
9. My password is never spoken, even in an announcement.
10. When I've just heard a link read as one, activating clicks that link or nothing.
11. Each piece of news is announced or counted exactly once, and an update that changes nothing announces nothing.
12. Neither an announcement nor recalling one ever moves my cursor, takes my keys or changes what I'd click.
13. Recalling never tells me news that wasn't announced, or words that came from a field's value.

## Other rules

### Items
- A control, an image, a separator or a progress bar is one item, with all that's inside it but a control's inner controls. So is a heading, a link or a labelled cell, unless it holds a control, a link, a heading or a cell. Any other cell is one item if it holds no items. In all other elements, the text is an item if it isn't blank, and the children follow.
- Only whitespace is blank, so a zero-width space counts as words.
- Each item in a heading or a link that has several mentions it, though only the innermost of each kind.
- Nothing inside a password box has a name or a description, or counts as a list item, a row or a cell.
- `is_disabled` covers everything inside an element. Only controls and links are called "unavailable".
- Roles, states and notices are spoken in English.

### Inner controls
- Inside a control, another exposed control, or a container or landmark that holds one, is read as if it came just after the outer control. Controls in an image, a separator or a progress bar don't count.
- It's hidden or disabled along with all that it was inside, but isn't in the outer control's region, or busy along with it.
- A link, a heading, a cell or a list item that's between the two is part of the outer one, so it isn't mentioned, clicked or jumped to with the inner one.
- It adds to the name of what's around both, after the outer one's words. It adds nothing to the outer one's own name, value or description, except by a direct reference.

### Names
- An element is named by the elements in `labelled_by`, or else its `label`, or else its text and its children's. A container or a field isn't named by its text, and a field's text is its value.
- Pieces of a name are joined with one space, so a toolkit shouldn't split a word between elements.
- A label's own `labelled_by` isn't followed, a reference to an unknown id is passed over, and no element is used twice in one name.
- A hidden label is read in full, with any controls in it, and a visible one without its hidden parts.
- A field inside a label adds its value to other elements' names. A field or a list box that's inside what names or describes it adds only its own `label` there, though a direct reference to something in it counts.
- A label on plain text, a paragraph, a list item or a row only counts toward another element's name.

### Moves, keys and clicks
- No move wraps around the page or a table.
- From a whole item, the next word is its first, and the previous word is the last of the item before. An item without words counts as one word.
- Words end at spaces, and after punctuation other than a period, a comma, a colon, an underscore or an apostrophe. Punctuation and signs are kept. There's no dictionary, so Chinese and Thai go by character.
- A jump goes to a target's first item, so one backward from the middle of a table, a list or a landmark goes to the start of that one. It passes over an image that's part of another item.
- `:go_to` and `:focus` go to the item that an element is part of, or else to the first in it.
- A jump, `:go_to` or `:focus` reads a heading or a link of several items as one. `:activate` then clicks such a link, whatever its first item is, until the cursor moves or its item is spoken alone. Otherwise it edits a field, clicks any other control, or clicks the nearest link around any other item.
- Moving onto a field doesn't start editing, and any move that's made ends it. So does focus on anything else, even an unknown element. An update leaves the keys with a field that's still editable.

### Around the cursor
- On the way into a row, a list item, a container, a landmark, or a cell that isn't one item, its states and description are spoken, outermost first, even outside a table or a list. Such a cell gives its label before them. A paragraph gives none of these.
- A container that holds no items is never announced or jumped to.
- An update that changes those details speaks any that are left, and then the item. So does one that renames a container or a landmark, which is spoken as on the way in. Neither is spoken while a field is being edited, or when editing ends.
- An update that puts a new element around the cursor speaks that element's states, but not the item. One that only changes a container's size, or renumbers the cursor's cell, is silent.
- An update that replaces a container or a table's cell leaves and enters the containers inside it. One that replaces a row or a list item doesn't.

### Tables
- A row span ends with its table, and a column span stops at a cell that hangs down from above.
- Hiding a cell or a row doesn't shift the others. Hidden rows, and columns that no exposed cell is in, aren't counted.
- A move by cell reads all of the cell, passes over holes, and keeps its column or row through a cell that spans several. In the direction of the move, it lands on the cell's first slot.
- Moves by cell stay in one table until some other move lands on an item, even if they land on a nested table.
- An update that leaves the cursor in the same cell keeps it as far down and across that cell as it was. If the cell no longer reaches that far, it goes to the cell's first row or column.

### Headers
- A cell's headers are the ones that it lists in `headers`, or else the row headers to its left and the column headers above it. Each counts once, and two with the same words are still different.
- A later header row replaces an earlier one over the same columns, and likewise for rows. A cell that spans has each header that still applies in any of its columns or rows.
- A hidden header only applies to a cell that lists it, and replaces no other. Apart from that, hiding a cell or a row changes no cell's headers.
- A header that the cursor steps off is announced in full, unless every word of its name was read there, as a label is on the way in. What was read is forgotten when the cursor moves to another cell, even a nested one, and when an update speaks the current item. Announced and recalled words never count as read or heard.
- A header that an update rewords waits until a move lands on an item, or an update speaks one. After a click it's announced at once, until an update has announced a reworded header or the cursor leaves the item. A new or blank header doesn't end that, and starting to edit isn't a click.
- A cell is never its own header, so a click inside a header isn't followed by that header's new words.

### Updates
- If the cursor's element is still there but isn't an item, the cursor goes to the item that it's now part of, or else to the first item in it.
- When an item goes, the cursor goes to a surviving element around it, such as its outer control, that's now one item with no others inside it, or else to the first item after the nearest earlier element that's still there, or else to the last item.
- After a page has had no items, the cursor starts ahead of the first one again.
- An update speaks the current item again if it would sound different, or is no longer in the link that was read as one, unless it's being edited.

### Live regions
- An item's region is the nearest live element that is the item or is around it. If that's off, or there's none, the item is never announced.
- The marks on an item's exposed parts count as its own, even in a password box. The first live mark wins, and the item is busy or atomic if any part is. `is_atomic` only matters on something live.
- After an update, an item is news if its region didn't have it before, or if `:repeat` would now describe it differently. A region is known by its id. Removing an item, hiding it or moving it within its region is silent, and so is loading a page.
- The item that the cursor is on is never news. Nor is a cell whose name is blank, and that has its live mark only from a part.
- A region that wasn't both exposed and live before the update has no news, unless it's urgent or atomic, or is an item with an exposed live part that was. Being off counts as being live, and so does a mark on what was only a part of an item.
- News that's passed over, because the cursor is on it or its region is off or new, isn't announced later.
- An item that's busy, or inside something busy, isn't announced. The update that ends this compares it with how it sounded before it became busy.
- An item that arrived busy is news then. It did so if it was loaded busy, has changed regions since it became busy, or was removed, hidden or emptied in between. But a region that's silent when it first appears counts as having had its busy items, if they didn't arrive busy.

### Announcements
- Each region with news gives one announcement, even during editing or before the first move. Urgent ones come first, and otherwise they're in page order.
- It has the region's name, if that's a container or a landmark, and then the items that are news, in reading order and as `:repeat` would say them. After 20 items, the rest are counted, as in "3 more".
- An atomic region gives all its items that aren't busy, even the one that the cursor is on.
- An item comes after the headers of its nearest cell, without any that the announcement's previous item also had, or was in.
- A header that's news is announced, even if the same update speaks it as one of the cursor's headers.

### Recalling
- An announcement is recalled as it was, in the response's own `phrases`, even while editing, and even if what it gave has since been hidden or removed. If there's none, the obstacle is `:no_announcement`.
- Of one update's announcements, the last that's listed is the latest, so its urgent ones are the first to be forgotten.
- Recalling leaves out each whole phrase that took words from a field's text, or from anything inside a field but its inner controls. That includes words that such a part gets by reference. All other phrases stay, including "blank". If none is left, the announcement keeps its number, and recalling it is refused.
