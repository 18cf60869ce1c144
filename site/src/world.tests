// World's tests are in world/, beside the parts that they try.

// Saves a test the walk. This isn't in helpers/, since only World's own files can set its fields.
pub fn put_drummer(edit world: World, at: Vec2) {
  (mood, volume) = (world.drummer.mood, world.drummer.volume)
  world.drummer = Drummer(at)
  (world.drummer.mood, world.drummer.volume) = (mood, volume)
}
