// The page without a GPU. Its other tests are in page_tests/, by subject.
import test_tabs { open_tab, wait }
import ./helpers/visit { Visit, looks_like }

with test_tabs

test "the race carries on where it was once a lost GPU is back" {
  set_time_limit(4m)
  var page = Visit(1)
  wait(1s)
  page.tab.lose_gpu(missing_for: 3s)
  wait(4200ms)
  page.draw()
  expect 1.1 < page.twin.seconds() < 2
  expect looks_like(page.color_at(page.twin.election.town.plan.route(0.54, aside: 12)), 0x352f55)
}

test "without a GPU, the page says so" {
  expect open_tab("/").is_visible("This page needs WebGPU.")
}
