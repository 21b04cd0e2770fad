import ../helpers { give_grievances }

// Gus has been pressed into one job that he dislikes, and then, while sulking, into another.
fn with_gus_wronged() -> Game {
  var game = Game.new(1)
  game.wait(1)
  _ = game.play("Gus must stoke the stove")
  _ = game.play("Gus must answer the bell")
  expect game.body.temper(:gus).memory.unforgiven().size == 2
  game
}

test "an unfair assignment is remembered the next day, and counts against later jobs" {
  var game = Game.new(1)
  game.wait(1)
  _ = game.play("Gus must stoke the stove")
  while game.shift.now.day == 0 { game.wait(1) }

  expect game.body.temper(:gus).memory.grievances
    == [Grievance { wrong: :pressed(:stoke), when: When { turn: 1 } }]
  expect bidding.motives(game.body, :gus, Job { chore: :bell }).willingness() == 0
}

test "an apology settles one grievance in an hour, and erases none" {
  var game = with_gus_wronged()
  grievances = copy game.body.temper(:gus).memory.grievances
  expect game.play("sorry Gus")[0] == :reacted(:gus, :forgave(grievances[0]))
  game.wait(10)
  expect game.play("sorry Gus") == [:reacted(:gus, :too_soon)]
  game.wait(1)
  expect game.play("sorry Gus")[0] == :reacted(:gus, :forgave(grievances[1]))
  expect game.play("sorry Gus") == [:reacted(:gus, :nothing_to_forgive)]
  expect game.body.temper(:gus).memory.grievances == grievances
}

test "an apology leaves one fewer grievance open, however many there are" {
  var game = Game.new(1)
  give_grievances(edit game.body, :gus, open: 42)
  _ = game.play("sorry Gus")
  memory = game.body.temper(:gus).memory
  expect memory.unforgiven().size == 41 and memory.grievances.size == 42
}

test "an apology at the end of a shift doesn't spoil one the next morning" {
  var game = Game.new(1)
  give_grievances(edit game.body, :gus, open: 2)
  while game.shift.now.clock() != "11:55" { game.wait(1) }
  expect game.play("sorry Gus")[0] is :reacted(:gus, :forgave(_))
  while game.shift.now.day == 0 { game.wait(1) }
  expect game.play("sorry Gus")[0] is :reacted(:gus, :forgave(_))
}

test "shrimps work at once, one to a turn, while they last" {
  var game = with_gus_wronged()
  expect game.play("shrimp for Gus and shrimp for Gus").has(:hitch(:beak_busy))
  _ = game.play("shrimp for Gus")
  expect game.body.temper(:gus).memory.unforgiven().is_empty()
  expect game.body.temper(:gus).tiredness == 0
  expect game.play("shrimp for Dot") == [:hitch(:no_shrimps)]
}

test "thanks have to be earned, and count toward the next job" {
  var game = Game.new(1)
  expect game.play("thank Beryl") == [:reacted(:beryl, :suspicious)]
  expect game.play("make tea and thank Beryl").has(:reacted(:beryl, :cheered))
  expect bidding.motives(game.body, :beryl, Job { chore: :stoke }).cheer == 2
}
