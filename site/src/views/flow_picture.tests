import test_tabs { BrowserTab, css }
import ./helpers { confirm_signs, paste, pick_category }

with test_tabs

fn show_flow(tab: BrowserTab) {
  tab.click("See the balances")
  tab.click("Flow")
}

// The height of each bar, as a percentage of them all.
fn percentages(tab: BrowserTab, selector: Str) -> List<F64> {
  heights = tab.bounding_boxes(css(selector)).map(box => box.height)
  heights.map(height => (height / heights.sum() * 100.0).round())
}

test "bars are as tall as their amounts, and a split's ribbon joins its part to its category" {
  tab = confirm_signs(paste("Rent,40\nSales,-50\nCash,10"))
  tab.click("Edit Rent")
  tab.click("Split off a share")
  pick_category(tab, "Category 2", "office")
  tab.click("Map by hand")
  show_flow(tab)
  expect tab.texts(css(".account text")) == ["Rent", "Sales", "Cash"]
  expect percentages(tab, ".account rect") == [40.0, 50.0, 10.0]
  expect percentages(tab, ".target rect") == [10.0, 50.0, 20.0, 20.0]

  tab.click(css(".target text", text: "Office and administration"))
  expect tab.texts(css(".open text")) == ["Rent", "Office and administration"]
  expect tab.texts(css("#trail .figure")) == ["20.00 Dr"]

  ribbon = tab.bounding_box(css(".open path"))
  (from, to) =
    (tab.bounding_box(css(".account.open rect")), tab.bounding_box(css(".target.open rect")))
  expect (ribbon.y - (from.y + from.height / 2.0)).abs() < 0.5
  expect (ribbon.y + ribbon.height - (to.y + to.height)).abs() < 0.5
}

test "a sheet of zeros can still be drawn" {
  tab = confirm_signs(paste("Cash,0\nSales,0"))
  show_flow(tab)
  expect percentages(tab, ".target rect") == [50.0, 50.0]
}

test "400 accounts are drawn, and 401 are too many" {
  set_time_limit(120s)
  count = each(400, 401)
  tab = confirm_signs(paste(List.filled_by(count, i => "{1000 + i},Cash,{i + 1}.00").join("\n")))
  show_flow(tab)
  expect tab.count(css(".account rect")) == if count == 400 { 400 } else { 0 }
  expect tab.is_visible("This client has too many accounts to draw.") == (count == 401)
}
