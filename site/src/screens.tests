// Tests of what's in view, and what can be reached, in a small window.
import test_tabs { BoundingBox, BrowserTab, css, open_blank_tab, wait }
import ./reading { score }

with test_tabs

// A tab, and the size of its window.
data Screen { tab: BrowserTab, width: Int, height: Int }

fn open(address: Str, size: (Int, Int), has_touch: Bool = true) -> Screen {
  tab = open_blank_tab()
  if has_touch { tab.add_touch_screen() }
  tab.resize(size.0, size.1)
  tab.set_reduced_motion(true)
  tab.store(:local, "progress", `{"has_sound":false}`)
  tab.visit(address)
  Screen { tab, width: size.0, height: size.1 }
}

// A scroll goes by whole pixels, so an edge may be out by a fraction of one.
fn is_inside(box: BoundingBox, frame: BoundingBox) -> Bool {
  box.x > frame.x - 1.0
    and box.y > frame.y - 1.0
    and box.x + box.width < frame.x + frame.width + 1.0
    and box.y + box.height < frame.y + frame.height + 1.0
}

// Whether each match of the selector in `part` is wholly in view. A part that scrolls cuts off
// what's outside it.
fn Screen.in_view(self, part: Str, selector: Str) -> List<Bool> {
  window = BoundingBox { x: 0.0, y: 0.0, width: F64(@width), height: F64(@height) }
  frame = @tab.bounding_box(css(part))
  @tab.bounding_boxes(css("{part} :is({selector})"))
    .map(box => is_inside(box, window) and is_inside(box, frame))
}

fn Screen.controls_in_view(self) -> List<Bool> {
  @in_view("main > section", "button, input") + @in_view("main > header", "button")
}

fn Screen.scroll(self, pixels: F64) { @tab.scroll_by(css("main > section"), 0.0, pixels) }

// Scrolls down a little at a time until each control has been wholly in view, and then back up.
fn Screen.expect_all_reachable(self) {
  var seen = @controls_in_view()
  for _ in 0..40 {
    if not seen.has(false) { break }
    @scroll(F64(@height) / 5.0)
    for i, is_in_view in @controls_in_view() {
      if is_in_view { seen[i] = true }
    }
  }

  expect not seen.has(false)
  expect not @tab.overflows_horizontally(css("html, main > section, main > header"))
  @scroll(-2000.0)
  expect not @in_view("main > header", "button").has(false)
}

test "at 400% zoom, each of lane 7's buttons can be scrolled into view, and so can Houses again" {
  set_time_limit(120s)
  open("/?lane=7", (480, 230), has_touch: false).expect_all_reachable()
}

test "in a window of any shape, every control can be scrolled into view, and its words fit it" {
  set_time_limit(120s)
  size = each((320, 200), (480, 230), (568, 320), (844, 340), (540, 520), (320, 480), (1280, 600))

  // These have the most parcels in the street, and the most buttons in the Lane.
  screen = open(each("/?house=12", "/?lane=7"), size)
  screen.expect_all_reachable()
  expect not screen.tab.overflows_horizontally(css("button, li"))
}

fn Screen.shows_warning(self) -> Bool {
  @in_view("main > section", ".dead-end, .dead-end button") == [true, true]
}

test "on a phone either way up, lane 2's dead end is on the screen until it's backed out of" {
  screen = open("/?lane=2", each((390, 664), (844, 340)))
  tab = screen.tab
  tab.tap(each(css(".parcel.dog"), "Load the dog"))
  wait(1s)
  expect screen.shows_warning()
  tab.tap("Back up 1")
  wait(1s)
  expect score(tab) == ["0", "8"] and tab.count(css(".dead-end")) == 0
  tab.tap("Warn me at dead ends")
  tab.tap("Load the dog")
  wait(1s)
  expect score(tab) == ["1", "8"] and tab.count(css(".dead-end")) == 0
}

test "a double click on the dog or its button leaves one transfer, and the warning" {
  screen = open("/?lane=2", each((390, 664), (844, 340)))
  screen.tab.double_click(each(css(".parcel.dog"), "Load the dog"))
  wait(1s)
  expect score(screen.tab) == ["1", "8"] and screen.shows_warning()
}
