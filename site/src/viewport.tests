// Helpers that open a window of a given size, and tell what's in view there.
import test_tabs { BoundingBox, BrowserTab, css }
import ./opening { silent_tab }

// A tab, and the size of its window.
pub data Screen { tab: BrowserTab, width: Int, height: Int }

pub fn open_screen(address: Str, size: (Int, Int), has_touch: Bool = true) -> Screen {
  tab = silent_tab(has_touch: has_touch)
  tab.resize(size.0, size.1)
  tab.set_reduced_motion(true)
  tab.visit(address)
  Screen { tab, width: size.0, height: size.1 }
}

// A scroll goes by whole pixels, so an edge may be out by a fraction of one.
fn is_inside(box: BoundingBox, frame: BoundingBox) -> Bool {
  box.x > frame.x - 1.0
    and box.y > frame.y - 1.0
    and box.x + box.width < frame.x + frame.width + 1.0
    and box.y + box.height < frame.y + frame.height + 1.0
}

// Whether each match of the selector in `part` is wholly in view. A part that scrolls cuts off
// what's outside it, and the notices hide what's under them.
pub fn Screen.in_view(self, part: Str, selector: Str) -> List<Bool> {
  window = BoundingBox { x: 0.0, y: 0.0, width: F64(@width), height: F64(@height) }
  frame = @tab.bounding_box(css(part))
  (covers, on_top) = (@boxes(".notices:has(p)"), @boxes(".notices :is({selector})"))
  @boxes("{part} :is({selector})").map(box => {
    is_clear = covers.all(cover => if on_top.has(box) {
      is_inside(box, cover)
    } else {
      not cover.overlaps(box)
    })

    is_clear and is_inside(box, window) and is_inside(box, frame)
  })
}

fn Screen.boxes(self, selector: Str) -> List<BoundingBox> {
  if @tab.is_visible(css(selector)) { @tab.bounding_boxes(css(selector)) } else { [] }
}

pub fn Screen.scroll(self, pixels: F64) { @tab.scroll_by(css("main > section"), 0.0, pixels) }

pub fn Screen.shows_warning(self) -> Bool {
  @in_view("main > section", ".dead-end, .dead-end button") == [true, true]
}

// Whether this sentence is wholly on the screen, with nothing over it.
pub fn Screen.says(self, sentence: Str) -> Bool {
  at = @tab.texts(css("main > section p")).find(sentence) else return false
  @in_view("main > section", "p")[at]
}
