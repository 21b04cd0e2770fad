// The week on probation: what the head needs, and how it's doing.
import ./arms { Arm }
import ./body { Body }
import ./calendar { weeks_before }
import ./memory { Grievance, Memory }

pub const marks_needed = 16
pub const votes_needed = 6
pub const grievances_allowed = 2  // To each arm in a week.

// Why an arm is against the head. `recalled` is a grievance that lost the vote.
pub data Objection { open: Size, this_week: Size, recalled: Grievance }

// `marks` has those of each finished day of the week. An arm with no objection votes for the head.
pub data Standing { marks: List<Size>, objections: [Objection?; 8] }

pub fn Standing.objection(self, arm: Arm) -> Objection? { @objections[Int(arm)] }

pub fn Standing.total_marks(self) -> Int { @marks.sum() }

pub fn Standing.votes(self) -> Int { @objections.count(objection => objection is none) }

pub table Ending | heading: Str {
  confirmed      | "CONFIRMED"
  respected      | "RESPECTED BUT NOT LIKED"
  liked          | "LIKED BUT NOT RESPECTED"
  neither        | "NEITHER USE NOR ORNAMENT"
}

pub fn Standing.ending(self) -> Ending {
  spec votes = Arm.all.count(arm => @objections[Int(arm)] is none)
  claim (result is :confirmed | :respected) == (@marks.sum() >= 16)
  claim (result is :confirmed | :liked) == (votes >= 6)

  match (@total_marks() >= marks_needed, @votes() >= votes_needed) {
    (true, true) => :confirmed
    (true, false) => :respected
    (false, true) => :liked
    (false, false) => :neither
  }
}

// The rule in README.md. It's kept apart from `objection`, so that one slip can't change both.
spec fn is_true_vote(objection: Objection?, memory: Memory, week: Int) -> Bool {
  open = memory.grievances[memory.forgiven..]
  this_week = memory.grievances.count(grievance => weeks_before(grievance.when.day) == week)
  against = objection else return open.size == 0 and this_week <= 2

  // An arm that's against gives true figures, and recalls a grievance that lost its vote.
  against.open == open.size
    and against.this_week == this_week
    and if open.size > 0 {
      open.has(against.recalled)
    } else {
      this_week > 2
        and memory.grievances.has(against.recalled)
        and weeks_before(against.recalled.when.day) == week
    }
}

pub spec fn Standing.has_true_votes(self, body: Body, week: Int) -> Bool {
  every arm: Arm {
    is_true_vote(@objections[Int(arm)], body.tempers[Int(arm)].memory, week)
  }
}

pub fn reckon(marks: [Size], body: Body, week: Int) -> Standing {
  claim result.marks == marks and result.has_true_votes(body, week)

  var objections: [Objection?; 8] = [none; 8]
  for at, temper in body.tempers { objections[at] = objection(temper.memory, week) }
  Standing { marks, objections }
}

fn objection(memory: Memory, week: Int) -> Objection? {
  claim is_true_vote(result, memory, week)

  open = memory.unforgiven()
  recent = memory.grievances.filter(grievance => grievance.when.week() == week)
  if open.is_empty() and recent.size <= grievances_allowed { return none }

  recalled = if open.is_empty() { recent[recent.size - 1] } else { open[0] }
  Objection { open: open.size, this_week: recent.size, recalled }
}
