import ./wishes

// Plays one line of wishes, and returns all that happened.
fn Game.play(edit self, line: Str) -> List<Event> {
  var happened = List<Event>()
  for request in wishes.parse(line) catch e { panic("can't parse {line}: {e}") } {
    if request is :wish(wish) { happened.append(@grant(wish)) }
  }

  happened + @end_turn()
}

fn Game.wait(edit self, turns: Int) {
  for _ in 0..turns { _ = @play("wait") }
}

test "making tea fills the kettle first, and one arm can do both" {
  var game = Game.new(1)
  happened = game.play("make tea")
  expect happened.has(:done(:beryl, :fill)) and happened.has(:done(:beryl, :brew))
  expect game.household.has_tea_in_pot and game.hands.grip(:beryl) == :thing(:kettle)
  expect game.turn == 1
}

test "an arm has time for one wish in a turn" {
  var game = Game.new(1)
  expect game.play("fill the kettle and make tea").has(:done(:beryl, :fill))
  expect game.body.temper(:beryl).jobs == 1
}

test "a pointless wish takes no time" {
  var game = Game.new(1)
  expect game.play("wash the mug") == [:hitch(:mug_clean)] and game.turn == 0
}

test "there's no tea without a fire" {
  var game = Game.new(1)
  game.wait(11)
  expect game.play("make tea") == [:hitch(:stove_out)]
  _ = game.play("stoke the stove")
  _ = game.play("make tea")
  expect game.household.has_tea_in_pot
}

test "a clumsy arm sometimes botches a job, and it stays undone" {
  var botches = 0
  for seed in 0..50 {
    var game = Game.new(seed)
    is_botched = game.play("Gus must make tea").has(:botched(:gus, :brew))
    expect game.household.has_tea_in_pot != is_botched and game.household.is_floor_wet == is_botched
    if is_botched { botches += 1 }
  }

  expect 10 <= botches <= 30
}
