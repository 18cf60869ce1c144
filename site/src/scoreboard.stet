// The board at the top of the page.
import ./news { Names }
import ./rules/camp { Camp }
import ./rules/race { Race }
import ./rules/verdict { Score }

fn percent_done(standings: Race, side: Camp) -> Int { standings.paces(side) * 100 / race.finish }

pub view Scoreboard(
  town: u32,
  score: Score?,
  names: Names,
  standings: Race,
  ghosts: Race?,
  stopwatch: Int,
) {
  <header class="panel scoreboard">
    <h1>"The {names.town} Sack Race"</h1>
    <time>{news.stopwatch(stopwatch)}</time>
    for side in Camp.all {
      percent = percent_done(standings, side)
      <div class="runner {side.name}">
        <span><small>{side.label}</small>" {names.candidate(side)}"</span>
        <output aria-live="off">"{percent}%"</output>
        <div class="bar">
          <progress aria-label={side.label} max="100" value={percent}></progress>
          if ghosts is some(other) {
            reached = percent_done(other, side)
            <i
              role="img"
              aria-label="{side.label} without you: {reached}%"
              style.left="{reached}%"
            ></i>
          }
        </div>
      </div>
    }
    <small class="footnote">
      <span class="town">"Town {town}"</span>
      if score is some(tally) { <b class="record">"Swung {tally.swung} of {tally.towns}"</b> }
    </small>
  </header>
}
