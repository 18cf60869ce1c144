import ../election/geese
import ../geometry { middle_of }
import ../helpers/looks { belly, figure_of }
import ../helpers/racing {
  await_verdict, has_ghosts, last_beat, play_frame, race_to_finish, run_for, small_world, tap,
}

fn flying(world: World) -> List<Family> { flights.all.filter(it => world.election.is_flying(it)) }

// Puts the drummer this many spots to the right of a goose.
fn stand_by(edit world: World, family: Family, spots: F32 = 0) {
  put_drummer(edit world, middle_of(world.election.goose(family)) + vec2(spots, 0))
}

// Town 7, after a second of drumming.
fn drummed_world(votes: Size = 3000) -> World {
  var world = World(Election(7, votes))
  for _ in 0..10 { play_frame(edit world, drumming_on: :custard) }
  _ = world.take_noises()
  world
}

// The grown goose that's drawn on a family's round, or the gosling that's so many places behind it.
fn bird_of(world: World, family: Family, behind: Int = 0) -> Figure {
  foot = geese.whereabouts(world.election.town.plan, family, world.seconds() - F32(behind) * 1.6)
  world.figures().first_where(it => it.kind == :goose and it.foot == foot)
    else panic("no bird is there")
}

// Where a point of a bird's drawing is in the window, if it isn't tilted.
fn place_on(world: World, bird: Figure, point: Vec2 = belly) -> Vec2 {
  offset = point * vec2(bird.facing, 1) * bird.scale * figure.boost(world.camera.view())
  world.camera.to_window(bird.foot + offset - vec2(0, bird.lift))
}

fn on_goose(world: World, family: Family) -> Vec2 { place_on(world, bird_of(world, family)) }

// Taps, and says whether that was heard as a beat, gave the crowd one and set the drummer off.
fn is_ordinary_tap(edit world: World, place: Vec2) -> Bool {
  _ = world.take_noises()
  (now, from) = (world.election.crowd.now, world.drummer.at)
  tap(edit world, place: place)
  noises = world.take_noises()
  world.advance(100)
  noises == [:drum] and world.election.drum.last?.time == now and world.drummer.at != from
}

test "G shoos a goose within 34 spots, lullaby or not, and otherwise does nothing" {
  set_time_limit(120s)
  (spots, is_soft) = (each(F32(30), 34, 35, 40), each(false, true))
  var world = drummed_world()
  stand_by(edit world, 2, spots)
  if is_soft { world.obey(:toggle_lullaby) }
  before = copy world
  world.obey(:shoo)
  expect flying(world) == (if spots <= 34 { [2] } else { [] })
  expect world.take_noises() == (if spots <= 34 { [:honk] } else { [] })
  expect world.drummer == before.drummer and world.election.drum == before.election.drum
}

test "G passes over a goose that's in the air" {
  set_time_limit(120s)
  var world = drummed_world()
  stand_by(edit world, 1)
  world.obey(:shoo)
  run_for(edit world, 99)
  stand_by(edit world, 1)
  _ = world.take_noises()
  world.obey(:shoo)
  expect flying(world) == [1] and world.take_noises() == []
  run_for(edit world, 1)
  expect flying(world) == []
}

test "a shoo sends the ghosts out but leaves the drum down, and a G that misses does neither" {
  set_time_limit(120s)
  var world = small_world()
  world.obey(:toggle(:napping))
  stand_by(edit world, 3, spots: 40)
  world.obey(:shoo)
  expect not has_ghosts(world)

  stand_by(edit world, 3)
  world.obey(:shoo)
  expect has_ghosts(world) and world.ghosts?.election.walking_geese().size == 4
  expect world.drummer.mood == :napping and last_beat(world) is none
}

test "a shoo doesn't bring the drum's tempo back" {
  set_time_limit(120s)
  var world = drummed_world()
  run_for(edit world, 30)
  stand_by(edit world, 0)
  world.obey(:shoo)
  expect flying(world) == [0] and world.report().tempo is none
}

test "shooing alone changes a race, and the verdict has the one that I left alone" {
  set_time_limit(4m)
  var world = World(Election(7, votes: 3000))
  while world.election.ending() is none {
    for family in flights.all {
      stand_by(edit world, family)
      world.obey(:shoo)
    }

    play_frame(edit world)
  }

  expect last_beat(world) is none and news.stopwatch(world.report().stopwatch) != "162.9 s"
  said = await_verdict(edit world)
  expect said.contains("Without you, Rhubarb would have won") and said.ends_with("in 162.9 s.")
}

test "the next town and a recount begin with every goose on the ground" {
  set_time_limit(4m)
  var world = drummed_world()
  stand_by(edit world, 2)
  world.obey(:shoo)
  run_for(edit world, 10)
  next = world.next_town(3000)
  expect flying(world) == [2] and next.report().town == 8 and flying(next) == []

  world = world.recount(3000)
  expect flying(world) == []
  race_to_finish(edit world)

  // This one comes too late to matter.
  stand_by(edit world, 2)
  world.obey(:shoo)
  expect flying(world) == [2]
  expect await_verdict(edit world)
    == "You slept through it. Rhubarb won in 162.9 s, with you or without you."
}

test "geese shooed four seconds apart come down as far apart, where they'd have been anyway" {
  set_time_limit(120s)
  var world = drummed_world(), left_alone = drummed_world()
  for tenths in 0..160 {
    if tenths is 0 | 40 {
      stand_by(edit world, if tenths == 0 { 2 } else { 0 })
      world.obey(:shoo)
    }

    expect flying(world)
      == flights.all.filter(it => (it == 2 and tenths < 100) or (it == 0 and 40 <= tenths < 140))

    for family in flights.all {
      for behind in 0..=3 {
        bird = bird_of(world, family, behind)
        expect bird.foot == bird_of(left_alone, family, behind).foot
        if not flying(world).has(family) {
          expect bird.wings == 0 and bird.lift <= 0.3
        } else if (family == 2 and 5 <= tenths <= 95) or (family == 0 and 45 <= tenths <= 135) {
          expect bird.wings > 0 and bird.lift >= 8
        }
      }
    }

    play_frame(edit world, drumming_on: :custard)
    play_frame(edit left_alone, drumming_on: :custard)
  }
}

test "a tap on a goose is only a shoo, and its ten seconds begin when the tap ends" {
  set_time_limit(120s)
  mood = each(Mood.all)
  var world = drummed_world()
  world.drummer.mood = mood
  var untapped = copy world
  world.obey(:touch(on_goose(world, 2)))
  expect world.take_noises() == []

  // By now the goose has walked out from under the finger.
  place = on_goose(world, 2)
  run_for(edit world, 60)
  expect flying(world) == [] and world.goose_under(place) is none
  _ = world.take_noises()
  world.obey(:tap(place))
  expect world.take_noises() == [:honk]
  run_for(edit world, 99)
  expect flying(world) == [2]
  run_for(edit world, 1)
  run_for(edit untapped, 160)
  expect flying(world) == [] and world.drummer == untapped.drummer
  expect world.election.drum == untapped.election.drum
}

test "a tap on a goose in the air is an ordinary one, and once it's down it can be shooed again" {
  set_time_limit(120s)
  var world = drummed_world()
  tap(edit world, place: on_goose(world, 2))
  run_for(edit world, 50)
  expect is_ordinary_tap(edit world, on_goose(world, 2))
  run_for(edit world, 48)
  expect flying(world) == [2]
  run_for(edit world, 1)
  expect flying(world) == []

  tap(edit world, place: on_goose(world, 2))
  run_for(edit world, 99)
  expect flying(world) == [2]
  run_for(edit world, 1)
  expect flying(world) == []
}

test "a tap shoos nothing if its goose lands during it, or is shooed by G during it" {
  set_time_limit(120s)
  var world = drummed_world()
  stand_by(edit world, 2, spots: 10)
  world.obey(:touch(on_goose(world, 2)))
  world.obey(:shoo)
  run_for(edit world, 10)
  _ = world.take_noises()
  world.obey(:tap(on_goose(world, 2)))
  expect world.take_noises() == []

  run_for(edit world, 89)
  tap(edit world, tenths: 1, place: on_goose(world, 2))
  expect flying(world) == [] and last_beat(world)?.0 == 10_900
}

test "at any zoom, a tap has to begin on the grown goose as it's drawn" {
  set_time_limit(120s)
  (window, scale) = (each(vec2(960, 600), vec2(390, 760)), each(F32(0.1), 1, 3, 100))
  var world = drummed_world(votes: 200)
  world.resize(window.x / window.y)
  world.obey(:look(on_goose(world, 1), Vec2.zero(), scale))
  for _ in 0..2 {
    run_for(edit world, 200)  // It has turned round by the second time.
    bird = bird_of(world, 1)
    for point in [belly, vec2(2.9, -9.4), vec2(-4.4, -5.2), vec2(0.5, -1)] {
      expect world.goose_under(place_on(world, bird, point)) == 1
    }

    for point in [vec2(-3, -9), vec2(2.5, -13), vec2(6, -4), vec2(-7, -4), vec2(0, 1.5)] {
      expect world.goose_under(place_on(world, bird, point)) is none
    }
  }
}

test "a tap on a gosling is an ordinary one, even if it ends on the goose" {
  set_time_limit(120s)
  var world = drummed_world()
  run_for(edit world, 150)  // Before that, the family is bunched up at the curb.
  world.obey(:look(on_goose(world, 2), Vec2.zero(), 4))
  expect is_ordinary_tap(edit world, place_on(world, bird_of(world, 2, behind: 3)))

  world.obey(:touch(place_on(world, bird_of(world, 2, behind: 3))))
  world.obey(:tap(on_goose(world, 2)))
  expect flying(world) == []
}

test "a drag that begins on a goose shoos nothing, and nor does the next tap" {
  set_time_limit(120s)
  var world = drummed_world()
  world.obey(:touch(on_goose(world, 2)))
  world.obey(:look(on_goose(world, 2), vec2(0.1, 0), 1))
  run_for(edit world, 10)
  expect is_ordinary_tap(edit world, vec2(0.5, 0.5)) and flying(world) == []
}

test "the goose that reads the oath can't be shooed" {
  set_time_limit(4m)
  var world = World(Election(7, votes: 3000))
  race_to_finish(edit world, drumming_on: :custard)
  expect world.election.ending()?.outcome == some(:won(:rhubarb))
  expect news.stopwatch(world.report().stopwatch) == "94.8 s"

  run_for(edit world, 60)
  clerk = figure_of(world, :goose)
  expect clerk.foot == world.steps() - vec2(17, 0)
  expect is_ordinary_tap(edit world, place_on(world, clerk))
  run_for(edit world, 20)
  world.obey(:shoo)
  expect (world.drummer.at - clerk.foot).length() < 5 and world.election.flights.is_empty()
  expect world.figures().any(it => it.foot == clerk.foot and it.lift == 0 and it.wings == 0)
}
