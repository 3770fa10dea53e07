// Helpers that read the page back, as a person looking at it would.
import test_tabs { BrowserTab, css }

fn number(text: Str) -> F64 { text.to_float() else panic("`{text}` isn't a number") }

// The x and y of an element whose transform is "translate(X Y)".
pub fn position(tab: BrowserTab, selector: Str) -> (F64, F64) {
  transform = tab.attribute(css(selector), "transform") else panic("{selector} has no transform")
  (x, y) = transform.replace("translate(", "").replace(")", "").cut(' ')
  (number(x), number(y else ""))
}

// The first floor's sills are 42 units up, and the floors are 104 apart.
pub fn floor_of(tab: BrowserTab, selector: Str) -> F64 {
  1.0 - (position(tab, selector).1 + 42.0) / 104.0
}

pub fn basket_floors(tab: BrowserTab) -> List<F64> {
  ["red", "yellow", "green", "blue", "violet"].map(color => floor_of(tab, ".basket.tint-{color}"))
}

// The y at the bottom and then at the top of each of the rope's loops.
fn rope_loops(tab: BrowserTab) -> List<(F64, F64)> {
  words = (tab.attribute(css(".rope"), "d") else "").split(' ').list()
  var heights = List<F64>()
  for i, word in words {
    if word == "V" { heights.push(number(words[i + 1])) }
  }

  heights.chunks(2).list().map(pair => (pair[0], pair[1]))
}

// The total length of the rope's upright stretches, as they're drawn.
pub fn drawn_rope(tab: BrowserTab) -> F64 {
  rope_loops(tab).sum(((bottom, top)) => 2.0 * (bottom - top))
}

// The floor that each loop reaches down to. It ends at a pulley that's 64 above the basket's rim.
pub fn loop_floors(tab: BrowserTab) -> List<F64> {
  rope_loops(tab).map(((bottom, _)) => 1.0 - (bottom + 64.0 + 42.0) / 104.0)
}

// The figures under the story: the transfers, par, and the best score if there is one.
pub fn score(tab: BrowserTab) -> List<Text> { tab.texts(css("section dd")) }

// What the list's buttons offer, as they're labeled on the screen.
pub fn offers(tab: BrowserTab) -> List<Text> { tab.texts(css("li button")) }

// Where the list says that each parcel is, and where it's wanted.
pub fn places(tab: BrowserTab) -> List<Text> { tab.texts(css(".about small")) }

pub fn news(tab: BrowserTab) -> List<Text> { tab.texts(css(".news p")) }
