// Helpers that the tests of several modules share.
import ./arms { Arm }
import ./body { Body }
import ./memory { Grievance }
import ./shifts { When }

// Printed lines with their layout taken out, so that there's one space between any two words.
pub fn unwrapped(lines: [Text]) -> Text { lines.join(" ").words().list().join(" ") }

// Gives an arm more grievances, all for being made to mop, and then forgives its oldest `forgiven`.
pub fn give_grievances(
  edit body: Body,
  arm: Arm,
  forgiven: Int = 0,
  open: Int = 0,
  when: When = When {},
) {
  edit memory = body.temper(arm).memory
  for _ in 0..forgiven + open { memory.remember(Grievance { wrong: :pressed(:mop), when }) }
  for _ in 0..forgiven { _ = memory.forgive() }
}
