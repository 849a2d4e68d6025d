import test_tabs { BrowserTab, css }
import ./board { Board }
import ./driving { open_board, type_budget, unfunded }
import ./samples { small_hall }

with test_tabs

fn verdict(tab: BrowserTab) -> Text { tab.texts(css(".summary h2")).join("") }

test "the summary gives the total, what's funded and the value that's kept" {
  tab = open_board(small_hall())
  tab.click("Cut Bar")
  expect verdict(tab) == "£70 over budget"
  expect tab.texts(css(".figures dd"))[1..] == ["£1,570", "£1,120", "27 of 30"]
}

test "a new budget moves the line and changes the verdict" {
  tab = open_board(small_hall())
  type_budget(tab, "1.55k")
  expect tab.value("Budget") == "£1,550" and unfunded(tab) == ["Seats", "Bar"]
  expect tab.count(css(".over")) == 2
  type_budget(tab, "1640")
  expect verdict(tab) == "Exactly on budget" and tab.count(css(".over")) == 0
  type_budget(tab, "2k")
  expect verdict(tab) == "£360 to spare"
}

test "a budget that can't be read is explained, and Escape puts back the real one" {
  tab = open_board(small_hall())
  type_budget(tab, "lots")
  expect tab.is_visible("Write it like 450,000 or 1.2m. The budget is still £1,500.")
  expect verdict(tab) == "£140 over budget"
  tab.press("escape")
  expect tab.value("Budget") == "£1,500" and tab.count(css(".summary small")) == 0
}

test "the bar has each cost once, in ranked order and to scale" {
  tab = open_board(small_hall(budget: 2_000))
  pieces = [("Grid: £80", 4), ("Hall: £1,000", 50), ("Lights: £40", 2), ("Pit: £400", 20)]
  expect tab.count(css(".piece")) == 7
  for at, (tip, width) in pieces {
    piece = css(".piece:nth-child({at + 1})")
    expect tab.attribute(piece, "data-tip") == tip
    expect tab.attribute(piece, "style") == "width: {width}%;"
  }

  expect ["must", "should", "could"].map(it => tab.count(css(".piece[data-column={it}]")))
    == [1, 2, 2]
  type_budget(tab, "410")
  expect tab.attribute(css(".beyond"), "style") == "left: 25%;"
}

test "an empty board with no budget still draws" {
  expect verdict(open_board(Board(0))) == "Exactly on budget"
}
