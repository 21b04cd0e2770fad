test "a telegram is worth 3, 2, 1 or 0 marks" {
  (late_trains, heading, marks) = each(
    (0, "EXEMPLARY", 3),
    (1, "SATISFACTORY", 2),
    (2, "SATISFACTORY", 2),
    (3, "COMPLAINTS", 1),
    (6, "COMPLAINTS", 1),
    (7, "DISGRACEFUL", 0),
  )
  shift = Shift { late_trains }
  expect shift.verdict().telegram.starts_with(heading) and shift.marks() == marks
}
