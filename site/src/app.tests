import test_tabs { BrowserTab, TestColor, css, open_blank_tab, open_tab, wait }

with test_tabs

fn open_town(width: Int = 800, height: Int = 500) -> BrowserTab {
  tab = open_blank_tab()
  tab.add_gpu()
  tab.resize(width, height)
  tab.set_frame_rate(10)
  tab.visit("/")
  wait(200ms)
  tab
}

// Drawing is slow in a test, so this draws only the last two frames.
fn skip(tab: BrowserTab, time: Duration) {
  tab.set_gpu_drawing(false)
  wait(time - 200ms)
  tab.set_gpu_drawing(true)
  wait(200ms)
}

fn is_rhubarb(c: TestColor) -> Bool { c.r > 160 and c.g < 110 and 80 < c.b < 170 }
fn is_custard(c: TestColor) -> Bool { c.r > 190 and c.g > 120 and c.b < 90 }
fn is_flour(c: TestColor) -> Bool { c.r > 235 and c.g > 160 and c.b > 140 }
fn is_water(c: TestColor) -> Bool { c.r < 70 and c.b > 150 and c.g < 180 }

// How many of a hundred pixels, spread over this rectangle, have a color.
fn percent(tab: BrowserTab, area: (Int, Int, Int, Int), matches: fn(TestColor) -> Bool) -> Int {
  (left, top, width, height) = area
  var found = 0
  for k in 0..100 {
    (x, y) = (left + k % 10 * width / 10, top + k / 10 * height / 10)
    if matches(tab.color_at(css("canvas"), F64(x), F64(y))) { found += 1 }
  }

  found
}

test "both camps fill the streets, and a river runs through the town" {
  set_time_limit(120s)
  tab = open_town()
  expect percent(tab, (70, 150, 60, 120), is_rhubarb) > 10
  expect percent(tab, (70, 150, 60, 120), is_custard) > 10
  expect percent(tab, (380, 230, 40, 70), is_water) > 40
}

test "flour rolls through a crowded square, and clears again" {
  set_time_limit(120s)
  tab = open_town()
  skip(tab, 5s)
  var cover = List<Int>()
  for _ in 0..7 {
    wait(100ms)
    cover.push(percent(tab, (110, 100, 16, 16), is_flour))
  }

  expect cover.any(share => share > 30) and cover.any(share => share < 10)
}

test "without a GPU, the page says so" {
  expect open_tab("/").is_visible("This page needs WebGPU.")
}
