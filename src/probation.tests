import ./shifts { When }

fn on_day(day: Size) -> Grievance { Grievance { wrong: :pressed(:mop), when: When { day } } }

// In week 2, which is days 6 to 11, for an arm with a grievance from each of these days.
fn objection_after(days: [Size], forgiven: Int) -> Objection? {
  var memory = Memory.new()
  for day in days { memory.remember(on_day(day)) }
  for _ in 0..forgiven { _ = memory.forgive() }
  objection(memory, When { day: 11 }.week())
}

test objection_after {
  [], 0               => none
  [6, 11], 2          => none
  [0, 5, 5, 6, 11], 5 => none
  [5], 0              => Objection { open: 1, this_week: 0, recalled: on_day(5) }
  [6, 7], 1           => Objection { open: 1, this_week: 2, recalled: on_day(7) }
  [5, 6, 7, 8], 4     => Objection { open: 0, this_week: 3, recalled: on_day(8) }
  [6, 7, 8], 1        => Objection { open: 2, this_week: 3, recalled: on_day(7) }
}
