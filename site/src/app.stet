// The page.
import browser
import gpu
import graphics
import page
import ./address
import ./camera { Strip }
import ./controls { Controls }
import ./draw/scene { Scene }
import ./election/election { Election }
import ./historians
import ./input
import ./scoreboard { Scoreboard }
import ./sound { BrowserSpeakers, Speakers }
import ./world { Report, World }

with Speakers = BrowserSpeakers {}

// Every sound goes through the one function that's proved never to leave it for later.
claim never uses Speakers.play except [sound.play]

var screen: HTMLCanvasElement? = none
var report: Report? = none
var has_gpu: Bool? = none

// A browser may take its GPU away, as after a long sleep, and then have none for a while.
task find_gpu {
  loop {
    @has_gpu = await gpu.start()
    if @has_gpu == true {
      await gpu.lost()
      @has_gpu = none
    }

    await sleep(2s)
  }
}

// The world is on the CPU, so it only pauses while the GPU is away.
task play {
  run while @screen is some(canvas)

  seed = address.seed(Window.address()) else u32(Random.below(100_000))
  votes = address.votes(Window.address())
  var world = World(Election(seed, votes)), picture: Scene? = none
  var last_frame = await Window.next_frame()
  loop {
    now = await Window.next_frame()
    passed = F32(now - replace(edit last_frame, now))
    graphics.resize_to_display(canvas)
    world.resize(F32(max(canvas.width, 1)) / F32(max(canvas.height, 1)), clear: clear_strip(canvas))
    for command in input.take_commands() {
      world.obey(command)
      if command is :leave(_) { move_on(edit world, edit picture, votes) }
    }

    // This comes after the commands, since those were meant for the town that was on show.
    if world.leaving_for is not none { move_on(edit world, edit picture, votes) }
    if @has_gpu != true {
      if @report is not none { @report = world.report() }
      interrupt(edit world, edit picture)
      continue
    }

    historians.count(edit world, passed)
    before = world.election.crowd.now
    world.advance(passed)
    sound.play(world.take_noises(), world.election.crowd.now - before)
    @report = world.report()
    if picture is none { picture = Scene(world.election) }
    if edit picture is some(shown) { shown.draw(canvas, world) }
  }
}

// The panels are measured, since their heights depend on the window, the device and their words.
fn clear_strip(canvas: HTMLCanvasElement) -> Strip {
  (some(top), some(buttons)) = (page.rect(".top"), page.rect(".controls")) else return Strip {}
  height = F64(max(canvas.client_height, 1))
  Strip {
    top: F32((top.y + top.height) / height),
    bottom: F32((buttons.y - controls.tempo_room) / height),
  }
}

fn move_on(edit world: World, edit picture: Scene?, votes: Size) {
  proved require votes <= election.votes_each

  world = if world.leaving_for == :recount { world.recount(votes) } else { world.next_town(votes) }
  interrupt(edit world, edit picture)
  input.resend_held_keys()
}

// A lost GPU or a new race needs a new picture, and no noise from before it may sound later.
fn interrupt(edit world: World, edit picture: Scene?) {
  picture = none
  _ = world.take_noises()
  sound.forget()
}

view Page() {
  <main
    class="light"
    on.mousedown={input.mouse_down()}
    on.keydown={input.key_down(event)}
    on.keyup={input.key_up(event)}
  >
    // A drag, a pinch or the wheel moves the view from over these panels too. This element holds on
    // to any pointer that goes down in it, so the controls have to be outside it.
    <div
      class="scene"
      on.pointerdown={input.press(:scene, event)}
      on.pointermove={input.move(event)}
      on.pointerup={input.lift(:scene, event)}
      on.pointercancel={input.cancel(:scene, event)}
      on.wheel.prevent={input.turn_wheel(event)}
    >
      <canvas
        role="img"
        aria-label="A town full of voters in sacks. Tap to drum and to walk, or use Space and the arrow keys. Tap a goose, or press G, to shoo it."
        on.mount={@screen = element}
      ></canvas>
      if @has_gpu == false { <p class="panel notice">"This page needs WebGPU."</p> }
      if @report is some(report) {
        <div class="top">
          <Scoreboard
            town={report.town}
            score={report.score}
            names={report.names}
            standings={report.race}
            ghosts={report.ghosts}
            stopwatch={report.stopwatch}
          />
          <p class="panel crier" role="status">{report.crier}</p>
        </div>
      }
    </div>
    if @report is some(report) {
      <Controls
        mood={report.mood}
        volume={report.volume}
        tempo={report.tempo}
        subject={report.subject}
      />
    }
  </main>
}
