// Divides an item into the words that the cursor stops at.
import unicode
import ./names
import ./page { Page }

// Returns the words of an item's name, and then those of its value.
internal fn of_item(page: Page, item: Size) -> List<Text> {
  require item < page.elements.size

  claim never panics
  claim terminates

  if page.readings[item] is not :whole { return split(names.own_text(page, item).text) }
  split(names.name(page, item).text) + split(names.value(page, item).text)
}

// Returns true if each word of a text is in one of some others.
internal fn are_all_in(text: Str, others: Set<Text>) -> Bool {
  claim never panics
  claim terminates

  var known = Set<Text>()
  for other in others { known.extend(split(other)) }
  split(text).all(word => known.has(word))
}

// Splits at spaces, after punctuation such as a hyphen or a slash, and around each character of a
// script that has no spaces. Signs and punctuation stay with a word, so that "-$5" isn't read as
// "5".
fn split(text: Str) -> List<Text> {
  var found = List<Text>()
  for run in unicode.words(text) {
    var word = Text(), has_letter = false, is_ended = false
    for grapheme in unicode.graphemes(run) {
      base = grapheme.chars.first() else panic("a grapheme isn't empty")
      if unicode.is_letter(base) or unicode.is_digit(base) {
        if has_letter and (is_ended or stands_alone(base)) { found.push(replace(edit word, "")) }
        has_letter = true
        is_ended = stands_alone(base)
      } else if ends_a_word(base) {
        is_ended = true
      }

      word.add(grapheme)
    }

    found.push(word)
  }

  found
}

// Finding the words of these scripts would take a dictionary.
fn stands_alone(c: Char) -> Bool {
  unicode.script(c) is :han | :hiragana | :thai | :lao | :khmer | :myanmar
}

// The exceptions are found inside words and numbers, such as "can't", "3.50" and "12:30".
fn ends_a_word(c: Char) -> Bool {
  unicode.is_punctuation_or_symbol(c) and c is not '.' | ',' | ':' | '_' | '\'' | '’'
}
