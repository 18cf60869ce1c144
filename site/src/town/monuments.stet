// The things that past mayors have left in everyone's way.
import random { Rng }
import shading { Vec2 }
import ./plan { Plan }

pub const radius = 10.0

pub table Kind | title: Str {
  cheese       | "the Municipal Cheese"
  teapot       | "the Great Teapot"
  jelly        | "the Memorial Jelly"
  duck         | "the Founding Duck"
  cat          | "the Town Cat"
  cake         | "the Cake of Office"
}

pub data Monument { kind: Kind, at: Vec2 }

// Each large square but the town hall's has one, on the outside of the racing line's bend.
pub fn erect(streets: Plan, edit rng: Rng) -> List<Monument> {
  squares = streets.squares
  var kinds = rng.sample(Kind.all, Kind.all.size), monuments = List<Monument>()
  for k in 1..squares.size {
    if squares[k].radius < 40 { continue }
    kind = kinds.pop() else break
    center = squares[k].center
    between = (squares[k - 1].center + squares[(k + 1) % squares.size].center) / 2
    monuments.push(Monument { kind, at: center + (center - between).normalize_or_zero() * 22 })
  }

  monuments
}
