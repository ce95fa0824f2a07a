// What some speech holds, in the terms that the claims use.
part of speech

internal spec fn headers_among(phrases: [Phrase]) -> [Phrase] {
  phrases.filter(phrase => phrase.kind is :header)
}

internal spec fn TracedSpeech.is_valid(self) -> Bool {
  every at in @from_fields { at < @phrases.size }
}

// Each phrase, and whether it's from a field.
internal spec fn TracedSpeech.traces(self) -> [(Phrase, Bool)] {
  range_list(0, @phrases.size).map(at => (@phrases[at], @from_fields.any(it => it == at)))
}

internal spec fn saying(kind: PhraseKind, traced: TracedText) -> [(Phrase, Bool)] {
  if traced.text.is_empty() { return [] }
  [(Phrase { kind, text: traced.text }, traced.is_from_field)]
}

spec fn TracedSpeech.traces_every_value(self) -> Bool {
  every at, phrase in @phrases {
    phrase.kind is not :value or @from_fields.has(at) or phrase.text == "blank"
  }
}
