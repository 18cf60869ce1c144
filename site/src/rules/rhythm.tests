const steady = Rhythm { period: 700 }

test nearest_beat {
  100, 700   => 100
  600, 700   => -100
  -1450, 700 => -50
}

fn after_hearing(other: Rhythm, offset: i16) -> (Rhythm, HopTime) {
  var heard = Murmur.silence()
  heard.hear(offset, other.period, other.zeal, 9)
  steady.follow(heard, 700)
}

test "in silence, a voter keeps their own time" {
  expect steady.follow(Murmur.silence(), 700) == (steady, 700)
}

test "a voter hurries after an early neighbor, waits a little for a late one, and is flustered by a very late one" {
  expect after_hearing(steady, -100).1 == 615
  expect after_hearing(steady, 50).1 == 712
  expect after_hearing(steady, 300).1 == 561
}

test "tempo and zeal are caught, and wear off in silence" {
  var rhythm = after_hearing(Rhythm { period: 500, zeal: full_zeal }, 0).0
  expect rhythm == Rhythm { period: 531, zeal: 843 }

  for _ in 0..120 { rhythm = rhythm.follow(Murmur.silence(), 700).0 }
  expect rhythm.period >= 692 and rhythm.zeal == 0
}
