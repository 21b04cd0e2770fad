// The week on probation: what the head needs, and how it's doing.
import ./arms { Arm }
import ./body { Body }
import ./memory { Grievance, Memory }

pub const marks_needed = 16
pub const votes_needed = 6
pub const grievances_allowed = 2  // To each arm in a week.

// Why an arm is against the head. `recalled` is a grievance that lost the vote.
pub data Objection { open: Size, this_week: Size, recalled: Grievance }

// `marks` has those of each finished day of the week. An arm with no objection votes for the head.
pub data Standing { marks: List<Size>, objections: [Objection?; 8] }

pub fn Standing.objection(self, arm: Arm) -> Objection? { @objections[Int(arm)] }

pub fn Standing.total_marks(self) -> Int { @marks.sum() }

pub fn Standing.votes(self) -> Int { @objections.count(objection => objection is none) }

pub table Ending | heading: Str {
  confirmed      | "CONFIRMED"
  respected      | "RESPECTED BUT NOT LIKED"
  liked          | "LIKED BUT NOT RESPECTED"
  neither        | "NEITHER USE NOR ORNAMENT"
}

pub fn Standing.ending(self) -> Ending {
  match (@total_marks() >= marks_needed, @votes() >= votes_needed) {
    (true, true) => :confirmed
    (true, false) => :respected
    (false, true) => :liked
    (false, false) => :neither
  }
}

pub fn reckon(marks: [Size], body: Body, week: Int) -> Standing {
  var objections: [Objection?; 8] = [none; 8]
  for at, temper in body.tempers { objections[at] = objection(temper.memory, week) }
  Standing { marks, objections }
}

fn objection(memory: Memory, week: Int) -> Objection? {
  open = memory.unforgiven()
  recent = memory.grievances.filter(grievance => grievance.when.week() == week)
  if open.is_empty() and recent.size <= grievances_allowed { return none }

  recalled = if open.is_empty() { recent[recent.size - 1] } else { open[0] }
  Objection { open: open.size, this_week: recent.size, recalled }
}
