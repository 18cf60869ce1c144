// Which geese are in the air. Times are the crowd's, in milliseconds.

pub const families = 4
pub type Family = Int where 0 <= it < families
pub const all: [Family; families] = [0, 1, 2, 3]

pub const flight_time = 10_000

// When each goose was last shooed.
pub type Flights { pub readonly shooed_at: [Int?; families] = [none; families] }

pub fn Flights.new() -> Flights { Flights {} }

pub fn Flights.is_empty(self) -> Bool {
  claim result == every family: Family { @shooed_at[family] is none }

  @shooed_at.all(time => time is none)
}

pub fn Flights.is_up(self, family: Family, now: Int) -> Bool {
  claim result == (@shooed_at[family] is some(shooed) and now - shooed < 10_000)

  @shooed_at[family] is some(time) and now < time + flight_time
}

// A goose that's in the air takes no notice.
pub fn Flights.shoo(edit self, family: Family, now: Int) {
  if not @is_up(family, now) { @shooed_at[family] = now }
}
