// Divides an item into the words that the cursor stops at.
import unicode
import extra/ucd/breaks
import ./names
import ./page { Page }

// Returns the words of an item's name, and then those of its value.
internal fn of_item(page: Page, item: Size) -> List<Text> {
  if page.readings[item] is not :whole { return split(names.own_text(page, item)) }
  split(names.name(page, item)) + split(names.value(page, item))
}

// Splits at spaces, and wherever else Unicode says that a word starts. Unicode's words leave out
// signs and punctuation, which would turn "-$5" into "5", so those stay with a neighboring word.
fn split(text: Str) -> List<Text> {
  var found = List<Text>()
  for run in unicode.words(text) {
    var start = 0, is_first = true
    for word in breaks.words(run) {
      if not is_first {
        found.push(run[start..word.offset])
        start = word.offset
      }

      is_first = false
    }

    found.push(run[start..])
  }

  found
}
