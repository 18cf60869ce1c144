// Shooing the geese.
part of world

// The goose that a tap would shoo, if it began at this place in the window.
fn World.goose_under(self, place: Vec2) -> Family? {
  gaggle.goose_at(@election, @seconds(), figure.boost(@camera.view()), @camera.to_town(place))
}

fn World.shoo(edit self, family: Family) {
  if @election.is_flying(family) { return }
  @send_ghosts()
  @election.shoo(family)
  @noises.push(:honk)
}
