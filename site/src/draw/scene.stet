// All that's kept on the GPU. It can be made again from the election at any time.
import browser
import gpu
import graphics { Frame }
import shading { black }
import ../election/election { Election }
import ../town/buildings { Building }
import ../world { World }
import ./flour
import ./hoppers { Hoppers }
import ./houses
import ./lens { Lens }
import ./terrain { Terrain }

pub type Scene { terrain: Terrain, buildings: gpu.Buffer<Building>, hoppers: Hoppers }

pub fn Scene.new(vote: Election) -> Scene {
  Scene {
    terrain: Terrain(vote.town),
    buildings: gpu.Buffer.of(vote.town.buildings),
    hoppers: Hoppers(vote.crowd),
  }
}

pub fn Scene.draw(edit self, canvas: HTMLCanvasElement, world: World) {
  (vote, view) = (world.election, world.camera.view())
  @hoppers.catch_up(vote.crowd)
  var frame = Frame.new(canvas)
  eye = Lens { view, pixel: view.size.y / F32(frame.height), time: world.seconds() }
  puffs = flour.gather(edit frame, @hoppers, eye)
  frame.render_to_screen(black, (edit pass) => {
    pass.camera = eye.view
    @terrain.draw(edit pass, eye)
    houses.draw(edit pass, @buildings, puffs, eye)
    @hoppers.draw(edit pass, eye)
    flour.draw(edit pass, puffs, eye)
  })
}
