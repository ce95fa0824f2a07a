test split {
  " "                     => []
  "Hello, (big) world!"   => ["Hello,", "(big)", "world!"]
  "can't pay -$3.50"      => ["can't", "pay", "-$3.50"]
  "1 + 2\u{a0}🚆"         => ["1", "+", "2", "🚆"]
  "cafe\u{301}/bar 12:30" => ["cafe\u{301}/", "bar", "12:30"]
  "e-mail and/or"         => ["e-", "mail", "and/", "or"]
  "去北京。"              => ["去", "北", "京。"]
  "ไทย"                   => ["ไ", "ท", "ย"]
}

test "reading by words leaves out nothing but spaces" (text: Text) {
  var kept = Text()
  for c in text.chars {
    if not c.is_space() { kept.push_char(c) }
  }

  expect split(text).join("") == kept
  expect split(text).all(word => not word.is_empty())
}
