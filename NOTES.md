# Notes

## Open questions
- SPEC.md doesn't say what an "item" is. Here it's a control, an image, a separator, a heading, a link, a cell or a piece of text, and README.md says when one of those is read as part of another.
- SPEC.md doesn't say whether a header has "changed" when the cursor steps from the header itself into a cell under it. Here it hasn't, since the user has just heard it.
- SPEC.md names no language. Roles, states and notices are spoken in English.

## Rules that must always hold
1. Reading forward brings me to every exposed item exactly once, and reading backward brings me to the same ones in reverse.
2. I'm never taken to a hidden element, or to anything inside one, though it may name something that I am taken to.
3. As I move through a table, I hear each header that changed, and no other.
4. Labels that refer to each other never make my reader hang.
5. When what I was reading disappears, I'm put on something that's still there, if anything is.
6. My keys only go to an editable control that I chose and am still on, and I can always get them back.
7. My password is never spoken.
