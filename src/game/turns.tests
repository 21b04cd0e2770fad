// ## Tiredness

fn Game.tiredness(self) -> List<Int> { Arm.all.map(arm => Int(@body.temper(arm).tiredness)) }

fn with_arms_tired(amount: Size) -> Game {
  var game = Game.new(1)
  for arm in Arm.all { game.body.temper(arm).tire(amount) }
  game
}

test "tea refreshes every arm by 2, but only if the head was thirsty" {
  var game = with_arms_tired(3)
  _ = game.play("make tea")
  expect game.tiredness() == [1, 5, 1, 1, 1, 1, 1, 1]

  game.household.finish(:serve)
  expect game.play("make tea").has(:done(:beryl, :brew))
  expect game.body.temper(:clive).tiredness == 1
}

test "the arms rest every fourth turn, unless the head is thirsty" {
  var game = with_arms_tired(8), tiredness = List<Int>()
  game.household.finish(:brew)
  for _ in 0..17 {
    game.wait(1)
    tiredness.push(game.body.temper(:clive).tiredness)
  }

  // The tea lasts for 13 turns, so there's no rest in the 16th.
  expect tiredness == [8, 8, 8, 7, 7, 7, 7, 6, 6, 6, 6, 5, 5, 5, 5, 5, 5]
  expect game.tiredness() == List.filled(8, 5)
}

test "an arm that's left on a lever complains, and then takes it to heart" {
  var game = with_express_accepted()
  _ = game.play("close the gates")
  game.wait(1)
  expect game.play("wait").has(:ached(:gus, :gates))
  game.wait(2)
  expect game.body.temper(:gus).memory.grievances.is_empty()
  game.wait(10)
  expect game.body.temper(:gus).memory.grievances.map(each => each.wrong) == [:left_holding(:gates)]
}

// ## Trains

test "a train keeps time if its levers are held when it comes in sight" {
  var game = with_express_accepted()
  game.wait(1)
  expect game.play("set the road").has(:train_in_sight(:express))
  expect game.hands.lever_of(:gus) == :gates and game.hands.lever_of(:admiral) == :signal
  expect game.play("wait").has(:train_passed(:express, 0))
  expect not game.hands.is_pulled(:gates) and game.needs().has(:log)
}

test "a train waits for its levers, and is late by as much" {
  var game = with_express_accepted()
  game.wait(1)
  expect game.play("close the gates").has(:train_held_up(:express))
  game.wait(1)
  _ = game.play("pull the signal")
  expect game.play("wait").has(:train_passed(:express, 2))
}

test "a train whose bell is ignored goes another way" {
  var game = Game.new(1)
  game.wait(8)
  expect game.play("wait").has(:train_diverted(:express))
}

// ## Visitors

test "a muddy visitor wets the floor" {
  var game = Game.new(each(0..20))
  game.wait(6)
  expect game.household.is_floor_wet == (game.doorstep.visit?.visitor is some(:ganger | :farmer))
}

test "a visitor who's ignored goes away" {
  var game = Game.new(1)
  game.wait(10)
  expect game.play("wait").any(event => event is :visitor_gave_up(_))
}
