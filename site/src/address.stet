// An address such as /?town=7 always gives the same town. With &votes=3000 it has a smaller crowd,
// which suits a slow machine.
import ./election/election { votes_each }

const fewest_votes = 3000

pub fn seed(address: Str) -> u32? { u32.of(try number(address, "town")) }

pub fn votes(address: Str) -> Size {
  (number(address, "votes") else votes_each).clamp(fewest_votes, votes_each)
}

fn number(address: Str, name: Str) -> Int? {
  query = try address.cut('#').0.cut('?').1
  for pair in query.split('&') {
    if pair.strip_prefix("{name}=") is some(value) { return value.to_int() }
  }

  none
}

expect seed("/?votes=1&town=7#top") == 7
expect seed(each("/", "/?town=-1", "/?town=x", "/?downtown=7")) is none

expect ["/", "/?votes=5000", "/?votes=0", "/?votes=99999"].map(it => votes(it))
  == [20_000, 5000, 3000, 20_000]
