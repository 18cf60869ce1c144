// What the page is given to show, in words and in figures.
part of world

import ../rules/race { Race }

// All that the page shows in words. `stopwatch` is in milliseconds, and `tempo` in beats a minute.
pub data Report {
  town: u32,
  score: Score?,
  names: Names,
  race: Race,
  ghosts: Race?,
  stopwatch: Int,
  crier: Text,
  mood: Mood,
  volume: Volume,
  tempo: Int?,
  subject: Subject?,
}

pub fn World.report(self) -> Report {
  Report {
    town: @election.town.seed,
    score: @record.score(),
    names: @crier.names,
    race: @election.race,
    ghosts: @ghosts?.shown,
    stopwatch: @election.stopwatch,
    crier: @crier.words,
    mood: @drummer.mood,
    volume: @drummer.volume,
    tempo: @tempo(),
    subject: @subject,
  }
}

pub fn World.figures(self) -> List<Figure> {
  boost = figure.boost(@camera.view())
  var cast = @candidates.figures(@election, boost)
  if @election.race.outcome() is some(outcome) {
    winner: Figure? = if outcome is :won(side) { cast.remove(Int(side)) } else { none }
    cast += ceremony.figures(winner, @steps(), @ceremony.seconds)
  } else if @ghosts is some(other) {
    cast += other.figures(boost)
  }

  cast + [@drummer.figure(@seconds())] + gaggle.figures(@election, @seconds(), boost)
}
