import browse { Command, Element, Reader }

// Runs each command, and returns what was said for it.
pub fn hear(edit reader: Reader, commands: [Command]) -> List<Text> {
  var heard = List<Text>()
  for command in commands { heard.push(reader.run(command).speech()) }
  heard
}

// Returns what's said for each item, from the top of a page to its end.
pub fn read_all(elements: [Element]) -> List<Text> {
  var reader = Reader.new(copy elements), heard = List<Text>()
  loop {
    response = reader.run(:next)
    if response.obstacle is not none { return heard }
    heard.push(response.speech())
  }
}
