import test_tabs { BrowserTab, css, open_tab }
import ./costing { Feature }
import ./driving { cards_in, offer_texts, on_card, open_board, shown_total, type_budget }
import ./example { example_board }
import ./generators { large_board, patterned_board_with_fallbacks }
import ./samples { board_of, feature, groundwork, pit_or_beam, small_hall, with_fallback }

with test_tabs

test "a group shows what it saves together and alone, and cutting it saves just that" {
  tab = open_board(small_hall())
  expect offer_texts(tab) == ["Seats and Lift", "Frees: Pit", "£50", "£450", "Loses 9 points"]
  expect tab.attribute(css(".gain span"), "style") == "width: 11%;"
  tab.click("Cut Seats and Lift together")
  expect shown_total(tab) == "£1,190" and cards_in(tab, "cut") == ["Seats", "Lift"]
  expect tab.is_visible("No group was found that saves far more than cutting each card alone.")
}

test "pointing at a group lights up its cards and its part of the bar, until it's cut" {
  tab = open_board(small_hall())
  tab.hover(css(".offer"))
  expect tab.texts(css(".feature.lit h3")) == ["Lift", "Seats"]
  expect tab.count(css(".piece.lit")) == 3
  tab.click("Cut Seats and Lift together")
  expect tab.count(css(".lit")) == 0
}

test "the example's best plan switches one card and cuts a group, and loses far less than the line" {
  tab = open_tab("/")
  expect tab.texts(css(".offer .real dd")) == ["£2,000,000", "£2,150,000", "£1,650,000"]
  tab.click("Fit the budget")
  expect tab.texts(css(".offer p"))[..2]
    == ["Switch Pipe organ to Digital organ.", "Cut Stage lift and Extra seating."]
  expect tab.texts(css(".offer dd"))
    == ["£3,700,000", "£100,000 to spare", "£4,990,000", "£1,390,000 to spare"]
  expect tab.texts(css(".offer footer span")) == ["Loses 12 points", "Loses 43 points"]
  tab.hover(css(".offer", showing: "Lose the least value"))
  expect tab.texts(css(".feature.lit h3")) == ["Pipe organ", "Stage lift", "Extra seating"]
  expect tab.count(css(".hall .lit")) == 4 and tab.count(css(".hall .lit[data-part=organ]")) == 1
  tab.click("Follow this plan: Lose the least value")
  expect shown_total(tab) == "£16,700,000" and tab.is_visible("78 of 92")
  expect tab.is_visible("The design fits its budget, so nothing more has to go.")
  tab.click("Undo")
  expect shown_total(tab) == "£20,400,000" and tab.is_disabled("Undo")
}

test "with no fallbacks, the example's best plan is two of its groups" {
  var board = example_board()
  for card in example_board().features { board.save_feature(Feature { ..card, fallback: none }) }
  tab = open_board(board)
  tab.click("Fit the budget")
  expect tab.texts(css(".offer p")).first()
    == "Cut Stage lift, Extra seating, Roof terrace, and Solar panels."
  expect tab.texts(css(".offer dd"))
    == ["£3,650,000", "£50,000 to spare", "£4,990,000", "£1,390,000 to spare"]
  expect tab.texts(css(".offer footer span")) == ["Loses 16 points", "Loses 43 points"]
  tab.click("Cut these: Lose the least value")
  expect shown_total(tab) == "£16,750,000"
}

test "when the musts alone are over budget, the page says so and still spares them" {
  tab = open_board(small_hall(budget: 1_080))
  expect tab.count(css(".musts-over")) == 0
  type_budget(tab, "1000")
  expect tab.has_text(css(".musts-over"), "The musts alone are £80 over budget.")
  tab.click("Fit the budget")
  expect tab.texts(css(".offer dd")) == ["£560", "£80 over budget"]
  expect not tab.is_visible(free_cards_stay)
  tab.click("Cut these: Keep only the musts")
  expect cards_in(tab, "must") == ["Hall"] and shown_total(tab) == "£1,080"
  expect tab.is_visible("Only musts are left, so there's nothing to suggest.")
}

const free_cards_stay = "Cards which add no cost stay."

test "a gift isn't cut when the musts are over budget, and then nothing is left to suggest" {
  features = [
    feature("Hall", :must, 200, 10),
    feature("Gift piano", :should, 0, 8),
    feature("Cafe", :could, 30, 3),
  ]
  tab = open_board(board_of(100, features, []))
  tab.click("Fit the budget")
  expect offer_texts(tab) == [
    "Keep only the musts",
    "Cut Cafe.",
    free_cards_stay,
    "£30",
    "£100 over budget",
    "Loses 3 points",
  ]
  tab.click("Cut these: Keep only the musts")
  expect cards_in(tab, "cut") == ["Cafe"] and tab.count(css(".offer")) == 0
  expect tab.texts(css(".offers .nothing"))
    == ["The shoulds and coulds that are left add no cost, so cutting them would save nothing."]
}

test "a card that costs nothing itself is cut only if it adds groundwork that costs something" {
  features = [
    feature("Hall", :must, 200, 10, needs: ["Grid"]),
    feature("Banner", :could, 0, 2, needs: ["Grid"]),
    feature("Bench", :could, 0, 2, needs: ["Shed"]),
    feature("Lift", :could, 0, 2, needs: ["Pit"]),
    feature("Seats", :could, 0, 2, needs: ["Pit"]),
  ]
  works = [groundwork("Grid", 40), groundwork("Pit", 50), groundwork("Shed", 0)]
  tab = open_board(board_of(100, features, works))
  tab.click("Fit the budget")
  expect shown_total(tab) == "£290"
  expect offer_texts(tab) == [
    "Keep only the musts",
    "Cut Lift and Seats.",
    free_cards_stay,
    "£50",
    "£140 over budget",
    "Loses 4 points",
  ]
}

test "a plan that spends the budget exactly isn't said to be over it" {
  tab = open_board(small_hall(budget: 1_570))
  tab.click("Fit the budget")
  expect tab.texts(css(".offer dd")) == ["£70", "£0 to spare"]
}

test "a plan from a search that was cut short isn't called the best, and leaves what it says" {
  set_time_limit(120s)
  tab = open_board(large_board(0))
  tab.click("Fit the budget")
  expect tab.texts(css(".offer h3")) == ["Lose less value", "Cut at the line"]
  leaves = tab.texts(css(".offer dd"))[1]
  tab.click("Cut these: Lose less value")
  expect leaves.ends_with(" to spare") and tab.texts(css(".summary h2")) == [leaves]
}

test "when the musts are over budget, a card whose fallback is free is switched, and no must is" {
  features = [
    with_fallback(feature("Hall", :must, 200, 10, needs: ["Grid"]), "Tent", 50, 4),
    with_fallback(feature("Piano", :should, 80, 8), "Loaned piano", 0, 5, needs: ["Grid"]),
    with_fallback(feature("Cafe", :could, 30, 3), "Kiosk", 10, 2),
  ]
  tab = open_board(board_of(100, features, [groundwork("Grid", 40)]))
  expect shown_total(tab) == "£350" and on_card(tab, "Hall", ".switch p") == ["Switch saves £190"]
  tab.click("Fit the budget")
  expect offer_texts(tab) == [
    "Keep only the musts",
    "Switch Piano to Loaned piano.",
    "Cut Cafe.",
    "£110",
    "£140 over budget",
    "Loses 6 points",
  ]

  tab.hover(css(".offer"))
  expect tab.texts(css(".feature.lit h3")) == ["Piano", "Cafe"]
    and tab.count(css(".piece.lit")) == 2
  expect tab.texts(css(".proposed .version-name")) == ["Fallback: Loaned piano"]

  tab.click("Follow this plan: Keep only the musts")
  expect tab.is_visible("Switched Piano and cut Cafe, which saved £110.")
  expect shown_total(tab) == "£240" and tab.count(css(".offer")) == 0
  expect on_card(tab, "Hall", ".switch p") == ["Switch saves £150"]
}

test "the best plan may be two switches that would each add to the total" {
  tab = open_board(pit_or_beam())
  tab.click("Fit the budget")
  expect offer_texts(tab)[..6] == [
    "Lose the least value",
    "Switch Lift to Hoist and Seats to Benches.",
    "This goes by value alone, so it may cut a should and keep a could.",
    "£260",
    "£10 to spare",
    "Loses 2 points",
  ]
  tab.click("Follow this plan: Lose the least value")
  expect tab.is_visible("Switched 2 features, which saved £260.")
  expect shown_total(tab) == "£250" and cards_in(tab, "cut").is_empty()
}

test "when a switch would lose as much as the line's cut, the line's is the only plan" {
  features = [
    feature("Hall", :must, 100, 10),
    with_fallback(feature("Bar", :should, 50, 4), "Kiosk", 10, 2),
    feature("Shop", :could, 40, 2),
  ]
  tab = open_board(board_of(150, features, []))
  tab.click("Fit the budget")
  expect offer_texts(tab)
    == ["Cut at the line", "Cut Shop.", "£40", "£0 to spare", "Loses 2 points"]
}

test "on 100 features, half with fallbacks, the plan that's shown leaves what it says" {
  set_time_limit(120s)
  tab = open_board(patterned_board_with_fallbacks(100, 40))
  tab.click("Fit the budget")
  expect tab.texts(css(".offer footer span"))[0] == "Loses 27 points"
  leaves = tab.texts(css(".offer dd"))[1]
  tab.click("Follow this plan: Lose less value")
  expect leaves.ends_with(" to spare") and tab.texts(css(".summary h2")) == [leaves]
  expect tab.is_visible("523 of 550")
}
