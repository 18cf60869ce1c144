// The buttons along the bottom of the page.
import icons { Icon }
import ./cast/drummer { Mood }
import ./input
import ./world { Subject }

pub view Controls(mood: Mood, subject: Subject?) {
  <footer class="panel controls">
    <button
      class="primary"
      on.pointerdown={input.send(:beat)}
      on.click={if event.click_count == 0 { input.send(:beat) }}
    >
      <Icon name={icons.drum}/>"Beat"
    </button>
    <button
      class="ghost"
      aria-pressed={mood == :keeping_time}
      on.click={input.send(:toggle(:keeping_time))}
    >
      <Icon name={icons.repeat}/>"Keep time"
    </button>
    <button class="ghost" aria-pressed={mood == :napping} on.click={input.send(:toggle(:napping))}>
      <Icon name={icons.moon}/>"Drum down"
    </button>
    <div class="segmented" role="group" aria-label="What to watch">
      for choice in Subject.all {
        <button aria-pressed={subject == choice} on.click={input.send(:watch(choice))}>
          {choice.label}
        </button>
      }
    </div>
  </footer>
}
