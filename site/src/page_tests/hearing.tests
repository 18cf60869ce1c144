// Which sounds are heard, and when.
import test_tabs { css, role, wait }
import ../helpers/speakers { FakeSpeakers, noises_heard, times_heard }
import ../helpers/tabs { open_town, pressed }
import ../helpers/visit { Visit }
import ../sound { Speakers }
import ../world { Noise }

with test_tabs

test "a beat is heard, unless the page is muted" with Speakers = FakeSpeakers {} {
  set_time_limit(4m)
  tab = open_town(1, 480, 400, votes: 3000)
  wait(200ms)
  for heard in [1, 1, 2] {
    tab.press("space")
    wait(200ms)
    expect times_heard(:drum) == heard
    tab.click(role(:button, "Mute"))
  }
}

type Way = space | click_town | click_beat | click_keep_time | enter_beat | enter_keep_time

test "the first beat is heard, however it's played" with Speakers = FakeSpeakers {} {
  set_time_limit(4m)
  way = each(Way.all)
  Speakers.is_slow = each(false, true)
  tab = open_town(1, 480, 400, votes: 3000)
  wait(200ms)
  match way {
    :space => tab.key_down("space")
    :click_town | :click_beat => {
      tab.hover(if way == :click_town { css("canvas") } else { "Beat" })
      tab.pointer_down()
    }
    :click_keep_time => tab.click("Keep time")
    :enter_beat => tab.press_in("Beat", "enter")
    :enter_keep_time => tab.press_in("Keep time", "enter")
  }

  wait(200ms)
  expect times_heard(:drum) == (if Speakers.is_slow { 0 } else { 1 })
  Speakers.is_slow = false
  wait(100ms)
  expect times_heard(:drum) == 1
}

test "a finger's first tap is heard as it's lifted, and the next at the touch"
    with Speakers = FakeSpeakers { is_allowed: false } {
  set_time_limit(4m)
  (target, held) = (each(css("canvas"), "Beat"), each(200ms, 1500ms))
  tab = open_town(7, 390, 760, votes: 3000, has_touch: true)
  wait(200ms)
  for earlier in [0, 1] {
    tab.finger_down(target, 30.0, if target == "Beat" { 20.0 } else { 400.0 })
    wait(held)
    expect times_heard(:drum) == earlier * 2
    Speakers.is_allowed = true
    tab.finger_up()
    wait(100ms)
    expect times_heard(:drum) == earlier + 1
  }
}

// What else happens before a finger is lifted.
type Meanwhile = nothing | lullaby_key | lullaby_button | mute | drag | pinch | phone_call | recount

test "a touch that the browser won't let sound is heard once if it's a tap, and otherwise never"
    with Speakers = FakeSpeakers {} {
  set_time_limit(10m)
  (target, held) = (each(css("canvas"), "Beat"), each(100ms, 2s))
  y = if target == "Beat" { 20.0 } else { 400.0 }
  tab = open_town(7, 390, 760, votes: 3000, has_touch: true)
  wait(200ms)
  for meanwhile in Meanwhile.all {
    if target == "Beat" and meanwhile is :drag | :pinch { continue }
    is_soft = tab.attribute("Lullaby", "aria-pressed") == "true"
    before = noises_heard().size
    (Speakers.is_allowed, Speakers.is_asked) = (false, false)
    tab.finger_down(target, 30.0, y)
    wait(held)
    match meanwhile {
      :nothing => {}
      :lullaby_key => tab.press("l")
      :lullaby_button => tab.click("Lullaby")
      :mute => tab.click(role(:button, "Mute"))
      :drag => tab.finger_move(target, 200.0, y)
      :pinch => tab.finger_down(target, 200.0, y, finger: 2)
      :phone_call => tab.cancel_touch()
      :recount => tab.click("Recount")
    }

    wait(held)
    Speakers.is_allowed = true
    if meanwhile == :pinch { tab.finger_up(finger: 2) }
    if meanwhile != :phone_call { tab.finger_up() }
    wait(100ms)
    owed: List<Noise> = if meanwhile is :nothing | :lullaby_key | :lullaby_button {
      [if is_soft { :soft_drum } else { :drum }]
    } else {
      []
    }

    expect noises_heard()[before..].filter(noise => noise is not :bounce(_)) == owed

    // Nor does it come out at the next press.
    tab.click(role(:button, if meanwhile == :mute { "Mute" } else { "Race" }))
    wait(200ms)
    expect noises_heard()[before..].filter(noise => noise is not :bounce(_)) == owed
  }
}

test "sounds that the browser holds back are never heard, and new ones are"
    with Speakers = FakeSpeakers { is_allowed: false } {
  set_time_limit(8m)
  var page = Visit(7, votes: 3000)

  // The button was pressed before the page loaded.
  page.tab.fire_event(css("canvas"), "pointerup")
  expect Speakers.switch_on.calls.size == 1
  wait(30s)
  page.catch_up()
  expect page.twin.take_noises().size > 90

  Speakers.is_allowed = true
  page.act(:beat, tab => tab.click(css("canvas")))
  wait(3s)
  page.catch_up()
  expect noises_heard().size > 5 and noises_heard() == page.twin.take_noises()
}

test "beats aren't saved up while the GPU is away" with Speakers = FakeSpeakers {} {
  set_time_limit(4m)
  tab = open_town(1, 480, 400, votes: 3000)
  wait(200ms)
  tab.lose_gpu(missing_for: 3s)
  wait(200ms)
  tab.press("space")
  tab.click("Beat")
  tab.click(css("canvas"))
  wait(5s)
  expect times_heard(:drum) == 0
  tab.press("space")
  wait(200ms)
  expect times_heard(:drum) == 1
}
