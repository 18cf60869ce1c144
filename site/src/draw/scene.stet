// All that's kept on the GPU. It can be made again from the election at any time.
import browser
import gpu
import graphics { Frame }
import shading { black }
import ../election/election { Election }
import ../town/buildings { Building }
import ../town/monuments { Monument }
import ../world { World }
import ./figures
import ./flour
import ./giggles
import ./hoppers { Hoppers }
import ./houses
import ./latecomer
import ./lens { Lens }
import ./pomp
import ./statues
import ./targets
import ./terrain { Terrain }
import ./town_hall

pub type Scene {
  terrain: Terrain,
  buildings: gpu.Buffer<Building>,
  monuments: gpu.Buffer<Monument>,
  hoppers: Hoppers,
}

pub fn Scene.new(vote: Election) -> Scene {
  Scene {
    terrain: Terrain(vote.town),
    buildings: gpu.Buffer.of(vote.town.buildings),
    monuments: gpu.Buffer.of(vote.town.monuments),
    hoppers: Hoppers(vote.crowd),
  }
}

pub fn Scene.draw(edit self, canvas: HTMLCanvasElement, world: World) {
  (vote, view) = (world.election, world.camera.view())
  @hoppers.catch_up(vote.crowd)
  var frame = Frame.new(canvas)
  eye = Lens { view, pixel: view.size.y / F32(frame.height), time: world.seconds() }
  puffs = flour.gather(edit frame, @hoppers, eye)
  frame.render_to_screen(black, (edit pass) => {
    pass.camera = eye.view
    @terrain.draw(edit pass, eye)
    houses.draw(edit pass, @buildings, puffs, eye)
    town_hall.draw(edit pass, world.steps(), eye)
    @hoppers.draw(edit pass, eye)
    flour.draw(edit pass, puffs, eye)
    statues.draw(edit pass, @monuments, puffs, eye)
    giggles.draw(edit pass, @hoppers, eye)
    if world.drummer.volume == :soft and vote.race.outcome() is none {
      targets.draw(edit pass, vote, eye)
    }

    latecomer.draw_earshot(edit pass, world.drummer, eye)
    figures.draw(edit pass, world.figures(), eye)
    if vote.race.outcome() is some(outcome) {
      pomp.draw_confetti(edit pass, outcome, world.ceremony.seconds, eye)
    }
  })
}
