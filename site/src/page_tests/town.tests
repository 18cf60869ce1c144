// How the town is drawn.
import shading { vec2 }
import test_tabs { wait }
import ../helpers/visit { Visit, looks_like, sweep }
import ../town/buildings
import ../town/plan

with test_tabs

test "the town has cobbles, a river and houses" {
  set_time_limit(16m)
  var page = Visit(1)
  town = copy page.twin.election.town
  page.draw()
  expect looks_like(page.color_at(town.plan.route(0.56, aside: 12)), 0x352f55)
  expect looks_like(page.color_at(vec2(town.plan.river.x_at(185), 185)), 0x2274b5)

  house = town.buildings
      .filter(it => it.kind == :house)
      .min_by(it => (it.foot - plan.size / 2).length())
    else panic("no house")
  page.zoom_in_on(house.foot, 7)
  page.draw()
  window = house.foot + vec2(house.half_width * 0.55 + 0.35, -1.35)
  expect looks_like(page.color_at(window), 0x33457a)
}

test "away from the crowd, there's a bridge and a finishing line to see" {
  set_time_limit(4m)
  var page = Visit(1, votes: 3000)
  town = copy page.twin.election.town
  page.zoom_in_on(town.plan.route(0.96), 3)
  page.draw()
  crossing = List.filled_by(100, k => town.plan.route(0.88 + F32(k) / 1000))
  bridge = crossing.first_where(at => town.plan.river.distance(at) < -5) else panic("no bridge")
  expect looks_like(page.color_at(bridge), 0x6b4a48)
  expect sweep(town.plan.route(0, aside: 1.2)).any(at => looks_like(page.color_at(at), 0xfff6e3))
}

test "a tree stands on its trunk" {
  set_time_limit(4m)
  var page = Visit(1, votes: 3000)
  built = copy page.twin.election.town.buildings

  // A trunk shows only if nothing stands in front of it.
  trees = built.filter(
    it => it.kind == :tree and not built.any(other => {
      gap = other.foot - it.foot
      gap.x.abs() < other.half_width + 1.5 and 0 < gap.y < other.height + 1.5
    })
  )

  tree = trees.min_by(it => (it.foot - plan.size / 2).length()) else panic("no tree")
  page.zoom_in_on(tree.foot, 7)
  page.draw()
  expect looks_like(page.color_at(tree.foot - vec2(0, 0.6)), 0x54404a)
}

test "the town hall and every monument stand where they should" {
  set_time_limit(16m)
  var page = Visit(1)
  town = copy page.twin.election.town
  page.act(:watch(:town), tab => tab.click("Town"))
  wait(12s)  // At first, the candidates are in front of one.
  page.draw()
  expect looks_like(page.color_at(buildings.town_hall_steps(town.plan) - vec2(1, 41)), 0x4fc4b0)
  for monument in town.monuments {
    (offset, color) = match monument.kind {
      :cheese => (vec2(7.5, 0), 0xf7e08c)
      :teapot => (vec2(0, -9.5), 0x3d6fd6)
      :jelly => (vec2(0, 0), 0x58cc70)
      :duck => (vec2(-2, -10), 0xf7e08c)
      :cat => (vec2(6, 1), 0x9c9fc2)
      :cake => (vec2(0, 3.8), 0xb9a0f5)
    }

    expect looks_like(page.color_at(monument.at + offset), color)
  }
}
