// Helpers for opening the page, tapping on it and reading its panels.
import test_tabs { BrowserTab, css, open_blank_tab }
import ../rules/camp { Camp }

pub fn open_town(
  seed: u32,
  width: Int,
  height: Int,
  votes: Size = 20_000,
  has_touch: Bool = false,
) -> BrowserTab {
  tab = open_blank_tab()
  tab.add_gpu()
  if has_touch { tab.add_touch_screen() }
  tab.resize(width, height)
  tab.set_frame_rate(10)
  tab.set_gpu_drawing(false)
  tab.visit("/?town={seed}&votes={votes}")
  tab
}

// Clicks or taps whatever is at this pixel of the window.
pub fn tap_at(tab: BrowserTab, x: F64, y: F64, by_finger: Bool = false) {
  if by_finger {
    tab.finger_down(css("body"), x, y)
    tab.finger_up()
  } else {
    tab.point_at(css("body"), x, y)
    tab.pointer_down()
    tab.pointer_up()
  }
}

// Whether Keep time and Drum down are pressed, in that order.
pub fn pressed(tab: BrowserTab) -> List<Bool> {
  ["Keep time", "Drum down"].map(button => tab.attribute(button, "aria-pressed") == "true")
}

// The labels of the ghosts' marks on the scoreboard.
pub fn ghost_marks(tab: BrowserTab) -> List<Text?> {
  if tab.count(css(".bar i")) == 0 { return [] }
  Camp.all.map(side => tab.attribute(css(".{side.name} .bar i"), "aria-label"))
}

// Every panel and button is inside the window, and clear of the others of its kind.
pub fn everything_fits(tab: BrowserTab, width: Int, height: Int) -> Bool {
  [".panel", "button"].all(kind => {
    boxes = tab.bounding_boxes(css(kind))
    boxes.all(
      it => it.x >= 0
        and it.x + it.width <= F64(width)
        and it.y >= 0
        and it.y + it.height <= F64(height)
        and boxes.count(other => other.overlaps(it)) == 1
    )
  })
}
