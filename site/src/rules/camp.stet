// The two sides of the election.
pub table Camp | label: Str {
  rhubarb      | "Rhubarb"
  custard      | "Custard"
}

pub table Camp.rival(self) -> Camp {
  :rhubarb => :custard
  :custard => :rhubarb
}
