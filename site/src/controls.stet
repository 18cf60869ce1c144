// The buttons along the bottom of the page.
import icons { Icon }
import widgets/tooltips
import ./cast/drummer { Mood }
import ./input
import ./rules/drum { Volume }
import ./sound
import ./world { Subject }

// The tempo's label comes and goes in this many pixels above the buttons.
pub const tempo_room = 37.0

table hint(mood: Mood, volume: Volume) -> Str {
  _             | :soft => "Tap slowly in a candidate's ring to hold them back."
  :ready        | _     => "Tap a beat on the town, or use Space and the arrows. Tap a goose, or press G, to shoo it."
  :keeping_time | _     => "You're holding your last tempo. Tap anywhere to march there."
  :napping      | _     => "You've gone back to bed. Tap the town to pick the drum up."
}

pub view Controls(mood: Mood, volume: Volume, tempo: Int?, subject: Subject?) {
  <footer
    class="panel controls"
    on.pointerdown={input.press(:controls, event)}
    on.pointerup={input.lift(:controls, event)}
    on.pointercancel={input.cancel(:controls, event)}
  >
    if tempo is some(beats) { <p class="panel tempo">"{beats} beats a minute"</p> }
    <small class="hint">{hint(mood, volume)}</small>
    <button
      class="primary"
      on.pointerdown={if event.button == 0 { input.send(:beat) }}
      on.click={if event.click_count == 0 { input.send(:beat) }}
    >
      <Icon name={icons.drum}/>"Beat"
    </button>
    <button class="ghost" aria-pressed={volume == :soft} on.click={input.send(:toggle_lullaby)}>
      <Icon name={icons.feather}/>"Lullaby"
    </button>
    <button
      class="ghost"
      aria-pressed={mood == :keeping_time}
      on.click={input.send(:toggle(:keeping_time))}
    >
      <Icon name={icons.repeat}/>"Keep time"
    </button>
    <button class="ghost" aria-pressed={mood == :napping} on.click={input.send(:toggle(:napping))}>
      <Icon name={icons.moon}/>"Drum down"
    </button>
    <div class="segmented" role="group" aria-label="What to watch">
      for choice in Subject.all {
        <button aria-pressed={subject == choice} on.click={input.send(:watch(choice))}>
          {choice.label}
        </button>
      }
    </div>
    <button class="ghost" on.click={input.send(:leave(:recount))}>
      <Icon name={icons.rotate_ccw}/>"Recount"
    </button>
    <button
      class="ghost icon"
      aria-label="Next town"
      data-tip="Next town"
      on.click={input.send(:leave(:next_town))}
    >
      <Icon name={icons.signpost}/>
    </button>
    <button
      class="ghost icon"
      aria-label="Mute"
      data-tip="Mute"
      aria-pressed={not sound.is_on}
      on.click={sound.toggle()}
    >
      <Icon name={if sound.is_on { icons.volume_2 } else { icons.volume_x }}/>
    </button>
    <tooltips.Tooltips/>
  </footer>
}
