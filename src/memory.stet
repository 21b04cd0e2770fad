// What an arm remembers of the times that it was treated unfairly.
import ./arms { Arm }
import ./cabin { Chore, Lever }
import ./shifts { When }

pub type Wrong =
  | pressed(Chore)
  | lumbered(Chore)
  | overworked(Chore, idler: Arm)
  | passed_over(Chore, favorite: Arm)
  | let_down(Chore, debtor: Arm)
  | left_holding(Lever)

// The arm that's blamed, or none if it's the head.
pub fn Wrong.culprit(self) -> Arm? {
  match self {
    :pressed(_) | :lumbered(_) | :left_holding(_) => none
    :overworked(_, arm) | :passed_over(_, arm) | :let_down(_, arm) => arm
  }
}

pub data Grievance { wrong: Wrong, when: When }

// Grievances are forgiven oldest first, so `forgiven` counts from the start of the list.
pub type Memory { pub readonly grievances: List<Grievance> = [], pub readonly forgiven: Size = 0 }
  where forgiven <= grievances.size
  // No grievance is ever dropped or rewritten.
  claim every method {
    @grievances.size >= (old @grievances).size
      and @grievances[..(old @grievances).size] == old @grievances
  }

pub fn Memory.new() -> Memory { Memory {} }

pub fn Memory.unforgiven(self) -> [Grievance] { @grievances[@forgiven..] }

pub fn Memory.forgiven_from(self, week: Int) -> Int {
  @grievances[..@forgiven].count(grievance => grievance.when.week() == week)
}

pub fn Memory.remember(edit self, grievance: Grievance) {
  claim @grievances == old @grievances + [grievance] and @forgiven == old @forgiven

  @grievances.push(grievance)
}

// Forgives the oldest grievance that's still open, and returns it.
pub fn Memory.forgive(edit self) -> Grievance {
  require @forgiven < @grievances.size

  @forgiven += 1
  @grievances[@forgiven - 1]
}
