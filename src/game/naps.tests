import ../helpers { give_grievances }

test "a sleeping arm takes an apology, and wakes fresh though the head is thirsty" {
  var game = Game.new(1)
  game.wait(12)
  game.body.temper(:eustace).tire(12)
  give_grievances(edit game.body, :eustace, open: 2, when: game.shift.now)
  expect game.shift.now.clock() == "10:00" and game.play("Eustace, nap").has(:dropped_off(:eustace))
  game.wait(1)
  expect game.play("sorry, Eustace")[0] is :reacted(:eustace, :forgave(_))
  game.wait(2)
  expect game.body.is_asleep(:eustace)

  expect game.play("wait").has(:woke(:eustace)) and game.shift.now.clock() == "10:30"
  eustace = game.body.temper(:eustace)
  expect eustace.tiredness == 0 and eustace.memory.unforgiven().size == 1
  expect game.body.nap is none and game.household.is_thirsty()
}

test "the end of the shift wakes an arm, just once even if its half hour is up too" {
  var game = Game.new(1)
  game.shift.now.turn = each(35, 30)  // 11:55 and 11:30
  var happened = game.play("Dot, nap")
  while game.shift.now.day == 0 {
    game.railway = Railway.new()  // So the line is clear at noon.
    happened.append(game.play("wait"))
  }

  expect happened.any(event => event is :shift_ended(shift, _, _) and shift.now.clock() == "12:00")
  expect happened.count(event => event == :woke(:dot)) == 1 and game.body.nap is none
  expect game.play("Clive, nap").has(:dropped_off(:clive))
}

test "a nap runs on past noon if the shift does" {
  var game = with_train_offered(0, 35)
  _ = game.play("Dot, nap")
  game.wait(4)
  expect game.play("wait").has(:woke(:dot)) and game.shift.now.clock() == "12:25"
}

test "a sleeping arm passes a thing along, and isn't left with it" {
  var game = Game.new(1)
  game.household.finish(:serve)
  expect game.play("Eustace, nap; Beryl must wash the mug")
    .any(event => event is :fetched(passed) and passed.route == [:eustace, :beryl])
  expect game.body.is_asleep(:eustace) and game.hands.grip(:eustace) == :empty
}

test "a nap isn't the turn's kindness, and a promise outlasts it" {
  var game = with_beryl_in_debt()
  expect game.play("Beryl, nap; give Beryl a shrimp").has(:reacted(:beryl, :ate(none)))
  expect game.body.is_asleep(:beryl)
  game.wait(5)
  expect game.play("fill the kettle").has(:repaid(:beryl, :eustace))
}

test "an arm hands its lever over before it naps, which can only be unfair to the taker" {
  var game = with_express_accepted()
  _ = game.play("close the gates")
  game.body.temper(:hilda).jobs = 4
  [:relief_sought(:gus, :gates, _), :handed_over(:gates, :gus, :hilda), _, :dropped_off(:gus)] =
    game.grant(:nap(:gus)) else panic("the handover comes first")
  expect game.hands.lever_of(:hilda) == :gates and game.hands.grip(:gus) == :empty
  expect game.body.sulkers() == [:hilda] and game.body.temper(:hilda).is_busy

  // A nap that's refused because of another moves no lever.
  expect game.grant(:nap(:hilda)) is [:nap_refused(_)] and game.hands.lever_of(:hilda) == :gates
}

test "an arm whose lever nobody will take stays awake, and no time passes" {
  var game = with_express_accepted()
  _ = game.play("close the gates")
  for arm in Arm.all { game.body.temper(arm).tire(12) }
  before = copy game
  expect game.play("Gus, nap") is [:relief_sought(:gus, :gates, _), :hitch(:nap_on_lever)]
  expect game.hands == before.hands
    and game.body == before.body
    and game.turns_played == before.turns_played
}
