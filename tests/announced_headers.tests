import browse { Element, Live, Reader }
import ./helpers { hear, hear_update, prices, table_of }

test "news in a table comes after its headers, which don't then count as heard" {
  var reader = Reader.new(prices(["^Stock ^Bid ^Ask", ">Acme 30 31", ">Bolt 10 11"]))
  _ = reader.run(:go_to(22))
  expect reader.update(prices(["^Stock ^Bid ^Ask", ">Acme 30 32", ">Bolt 12 13"])).speech()
    == "Prices, Acme, Ask, 32, Bolt, Bid, 12, Ask, 13"
  expect hear(edit reader, [:cell(:right)]) == ["column 3, Ask, 32"]
}

test "a header that the previous item was in isn't repeated" {
  expect hear_update(prices(["^Stock ^Bid ^Ask"]), prices(["^Stock ^Bid ^Ask", ">Acme 30 31"]))
    == "Prices, Stock, Acme, row header, Bid, 30, Ask, 31"
}

test "only the previous item's headers are left out, and not others with the same words" {
  expect hear_update(
    prices(["^Stock ^Bid ^Ask", ">Acme 1 2", ">Acme 3 4"]),
    prices(["^Stock ^Bid ^Ask", ">Acme 5 6", ">Acme 7 4"]),
  ) == "Prices, Acme, Bid, 5, Ask, 6, Acme, Bid, 7"
}

// While the text is empty, it's only a part of its cell.
test "a live text that's alone in a cell is announced with that cell's headers" {
  empty = table_of(["^Name ^Error", ">Ann +"])
    + [Element { id: 23, parent: 22, role: :text, live: :polite }]
  var filled = copy empty
  filled[7].text = "Too long"
  expect hear_update(empty, filled) == "Ann, Error, Too long"
  expect hear_update(filled, empty) == ""
}

test "clearing an error that's alone in a cell is silent" {
  live = each(Live.urgent, Live.polite)
  var page = table_of([">Ann +"]) + [Element { id: 2, parent: 12, role: :text, live }]
  var reader = Reader.new(page)
  for _ in 0..2 {
    page[4].text = "Too high"
    expect reader.update(page).speech() == "Ann, Too high"
    page[4].text = ""
    expect reader.update(page).speech() == ""
  }
}

test "a cell that goes blank is still news if it's live itself, or its table is" {
  var before = table_of([">Ann 5"])
  before[each(0, 3)].live = :polite
  var after = copy before
  after[3].text = ""
  expect hear_update(before, after) == "Ann, blank"
}

test "a header that a cell lists is given once, even if it's hidden" {
  var before = prices(["30"]) + [Element { id: 2, role: :text, text: "Bid", is_hidden: true }]
  before[2].headers = [2, 2]
  var after = copy before
  after[2].text = "31"
  expect hear_update(before, after) == "Prices, Bid, 31"
}
