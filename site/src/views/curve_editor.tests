import test_tabs { css, open_tab }
import ./steps { open_small_week, paint }

with test_tabs

test "the curve's shape and the price of a click both move the forecast" {
  tab = open_small_week()
  tab.type("Monday's budget", "1000")
  paint(tab, "+20%", 20, 20)

  // Unchanged, the week sells $1,065 for $355, of which this hour sells $540 for $100.
  expect tab.texts(css(".now"))[..2] == ["$1,138.44", "$384.50"]  // 1.136 × clicks, 1.14 × price
  tab.type(css("#price-share"), "0")
  expect tab.texts(css(".now"))[..2] == ["$1,138.44", "$368.60"]
  tab.click("Steep")
  tab.reload()
  expect tab.texts(css(".now"))[..2] == ["$1,211.88", "$382.20"]  // 1.272 × clicks
  expect tab.texts(css("#price-rule")) == ["A 10% higher bid costs 0.0% more a click"]
}

test "a dragged point pushes the others, and stays where it's let go" {
  tab = open_tab("/")
  tab.resize(1400, 1000)
  tab.point_at(css("#curve"), F64(x_of(5)), y_of(117))
  tab.pointer_down()
  tab.point_at(css("#curve"), F64(x_of(5)), y_of(145))
  tab.pointer_up()
  tab.point_at(css("#curve"), F64(x_of(5)), y_of(240))
  expect tab.texts(css(".handle")) == ["30", "57", "80", "145", "145", "145", "150"]
  expect (tab.attribute(css("#curve polyline"), "points") else "").ends_with("227,75.2 254,72")
}

test "the arrow keys move a point off its preset" {
  tab = open_tab("/")
  expect tab.attribute("Typical", "aria-pressed") == "true"
  tab.press_in("Clicks at −50%", "down")
  expect tab.texts(css(".handle"))[1] == "56"
    and tab.attribute("Typical", "aria-pressed") == "false"
}

test "a shape replaces a hand-drawn curve once that's agreed to" {
  tab = open_tab("/")
  tab.press_in("Clicks at −50%", "down")
  tab.click("Steep")
  tab.click("Replace it")
  expect tab.attribute("Steep", "aria-pressed") == "true"
}
