import test_tabs { BrowserTab, TestColor, css, open_blank_tab, open_tab, wait }

with test_tabs

fn open_town(width: Int = 800, height: Int = 500) -> BrowserTab {
  tab = open_blank_tab()
  tab.add_gpu()
  tab.resize(width, height)
  tab.set_frame_rate(10)
  tab.visit("/")
  wait(200ms)
  tab
}

// Drawing is slow in a test, so this draws only the last two frames.
fn skip(tab: BrowserTab, time: Duration) {
  tab.set_gpu_drawing(false)
  wait(time - 200ms)
  tab.set_gpu_drawing(true)
  wait(200ms)
}

fn is_rhubarb(c: TestColor) -> Bool { c.r > 160 and c.g < 110 and 80 < c.b < 170 }
fn is_custard(c: TestColor) -> Bool { c.r > 190 and c.g > 120 and c.b < 90 }
fn is_flour(c: TestColor) -> Bool { c.r > 235 and c.g > 160 and c.b > 140 }
fn is_wall(c: TestColor) -> Bool { 140 < c.r < 232 and c.g > 150 and c.b > 165 }
fn is_water(c: TestColor) -> Bool { c.r < 70 and c.b > 150 and c.g < 180 }

// How much of a rectangle has a color. Reading a pixel is slow, so this goes by 25 of them.
fn percent(tab: BrowserTab, area: (Int, Int, Int, Int), matches: fn(TestColor) -> Bool) -> Int {
  (left, top, width, height) = area
  var found = 0
  for k in 0..25 {
    (x, y) = (left + k * width / 25, top + k * 7 % 25 * height / 25)
    if matches(tab.color_at(css("canvas"), F64(x), F64(y))) { found += 4 }
  }

  found
}

test "both camps fill the streets, between the houses and over the river" {
  set_time_limit(120s)
  tab = open_town()
  expect percent(tab, (70, 150, 60, 120), is_rhubarb) > 10
  expect percent(tab, (70, 150, 60, 120), is_custard) > 10
  expect percent(tab, (380, 230, 40, 70), is_water) > 40
  expect percent(tab, (205, 165, 50, 90), is_wall) > 10
}

test "flour covers part of a crowded square, and not all of it" {
  set_time_limit(120s)
  tab = open_town()
  skip(tab, 5s)
  expect 4 < percent(tab, (65, 55, 90, 90), is_flour) < 60
}

test "without a GPU, the page says so" {
  expect open_tab("/").is_visible("This page needs WebGPU.")
}
