// The board at the top of the page.
import ./news { Names }
import ./rules/camp { Camp }
import ./rules/race { Race }

pub view Scoreboard(names: Names, standings: Race, tenths: Int) {
  <header class="panel scoreboard">
    <h1>"The {names.town} Sack Race"</h1>
    <time>"{tenths / 10}.{tenths % 10} s"</time>
    for side in Camp.all {
      percent = standings.paces(side) * 100 / race.finish
      <div class="runner {side.name}">
        <span><small>{side.label}</small>" {names.candidate(side)}"</span>
        <output aria-live="off">"{percent}%"</output>
        <progress aria-label={side.label} max="100" value={percent}></progress>
      </div>
    }
  </header>
}
