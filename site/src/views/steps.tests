// Steps that several page tests take.
import test_tabs { BrowserTab, css }

// Moves the cursor to an hour of Monday, which is where it starts.
pub fn go_to(tab: BrowserTab, hour: Int) {
  tab.press_in(css("#hours"), "home")
  for _ in 0..hour { tab.press("right") }
}

// Paints Monday's hours from `first` to `last`, with the keyboard.
pub fn paint(tab: BrowserTab, swatch: Str, first: Int, last: Int) {
  tab.click(css("button.swatch", text: swatch))
  go_to(tab, first)
  for _ in first..last { tab.press("shift+right") }
  tab.press("space")
}

// Each cell that shows a figure, as its slot and that figure.
pub fn painted_hours(tab: BrowserTab) -> Text {
  var found = List<Text>()
  for slot, figure in tab.texts(css(".cell")) {
    if not figure.is_empty() { found.push("{slot}:{figure}") }
  }

  found.join(" ")
}
