import system { FakeEnv, FakeLog, FakeStdout }

test "the tour reads the fares, and books a train" {
  var stdout = FakeStdout.new()
  code = with Console = edit stdout, Log = FakeLog.new(), Env = FakeEnv.new() { main() }
  expect code == 0
  expect stdout.out.utf8_lossy().lines() == [
    "down        Night trains, heading level 1",
    "w           Night",
    "t           Fares table with 3 rows and 3 columns, row 1, column 1, To, column header",
    "cell-down   row 2, Vienna, row header",
    "cell-right  column 2, Seat, €39",
    "cell-right  column 3, Bed, €89",
    "cell-down   row 3, Rome, €109",
    "f           out of table, Booking form, Your name, text box, blank",
    "b           Book, button",
    "enter       Enter your name first",
    "up          Your name, text box, blank",
    "enter       editing",
    "B",
    "o",
    "escape      browsing",
    "b           Book, button",
    "enter       out of form, Booked for Bo",
    "h           no more below",
    "H           Night trains, heading level 1",
  ]
}

test "Alt-R says the status again, even while the name is being typed" {
  var app = App {}, heard = List<Text>()
  var reader = Reader.new(app.elements())
  for key in ["alt-r", "b", "enter", "up", "enter", "B", "alt-r", "o"] {
    said = press(edit app, edit reader, key)
    if key == "alt-r" { heard.push(said) }
  }

  expect heard == ["no announcement", "Enter your name first"] and app.name == "Bo"
}
