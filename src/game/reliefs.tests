// ## To free an arm for a job

test "an arm hands its lever over before it does anything else" {
  var game = with_express_accepted()
  _ = game.play("close the gates")
  happened = game.play("Gus must stoke the stove")
  expect happened[1] is :relief_found(:gus, :gates, relief) and relief.winner == :hilda
  expect happened[2] == :handed_over(:gates, :gus, :hilda) and happened.has(:done(:gus, :stoke))
  expect game.hands.lever_of(:hilda) == :gates
}

test "an arm that takes a lever over so that the kettle can be filled is too busy to brew" {
  var game = with_express_accepted()
  _ = game.play("Hilda must close the gates")
  _ = game.play("thank Hilda")
  happened = game.play("Beryl must stoke the stove, Gus must make tea")
  expect happened.has(:handed_over(:gates, :hilda, :gus)) and happened.has(:done(:hilda, :fill))
  expect game.body.temper(:gus).jobs == 1 and game.hands.lever_of(:gus) == :gates
}

test "a lever that's taken over unfairly is remembered, whether or not the head asked for it" {
  var game = with_express_accepted()
  _ = game.play("close the gates")
  game.body.temper(:hilda).jobs = 4
  happened = game.play(each("Gus must stoke the stove", "relieve Gus"))

  grievance = Grievance { wrong: :overworked(:gates, :admiral), when: When { turn: 3 } }
  expect happened.has(:handed_over(:gates, :gus, :hilda))
    and happened.has(:wronged(:hilda, grievance))
  expect game.body.temper(:hilda).memory.grievances == [grievance]
}

// ## At the head's wish

test "an arm that's told to let go hands over, or keeps hold if nobody will take the lever" {
  var game = with_express_accepted()
  _ = game.play("close the gates")
  expect game.play("Gus, let go").has(:handed_over(:gates, :gus, :hilda))
  expect game.play("Gus, let go") == [:hitch(:no_lever_held)]

  for arm in Arm.all { game.body.temper(arm).tire(12) }
  [:relief_sought(:hilda, :gates, auction)] =
    game.play("Hilda, let go") else panic("no time passes")
  expect auction.winner is none and game.hands.lever_of(:hilda) == :gates
}

test "a relief is for the arm that has held on longest, unless the head says which" {
  (line, holder) = each(
    ("let go", Arm.gus),
    ("take over the gates", Arm.gus),
    ("take over the signal", Arm.admiral),
  )
  var game = with_express_accepted()
  _ = game.play("close the gates")
  _ = game.play("pull the signal")
  expect game.play(line)[0] is :relief_sought(relieved, _, _) and relieved == holder
}

// Ways of naming both a holder and a lever.
fn reliefs(holder: Str, lever: Str, taker: Str) -> List<Text> {
  [
    "{holder}, let go of {lever}",
    "let {lever} go, {holder}",
    "{holder} must release {lever}",
    "{holder}, drop {lever}",
    "{holder}, hand {lever} over to {taker}",
    "hand over {lever} from {holder} to {taker}",
    "take {lever} from {holder}",
    "{taker} must take {lever} from {holder}",
    "{taker}, take over {lever} from {holder}",
    "take over from {holder} on {lever}",
    "take over {holder}'s {lever.trim_prefix("the ")}",
    "relieve {holder} of {lever}",
    "relieve {holder} from {lever}",
    "{taker}, relieve {lever} from {holder}",
  ]
}

test "a relief moves the lever that's named from the arm that's named, or else nothing at all" {
  var before = Game.new(1)
  for (arm, lever) in [
    (Arm.gus, Lever.gates),
    (Arm.admiral, Lever.signal),
    (Arm.hilda, Lever.points),
  ] {
    if each(true, false) { before.hands.pull(arm, lever) }
  }

  for holder in Arm.all {
    taker = if holder == :fenella { "Hilda" } else { "Fenella" }
    for lever in Lever.all {
      for line in reliefs(holder.label, lever.label, taker)
          + reliefs(holder.label, "the {lever.name}", taker) {
        var game = copy before
        _ = game.play(line)
        moved = Lever.all.filter(
          one => game.hands.holder(:lever(one)) != before.hands.holder(:lever(one))
        )
        if before.hands.lever_of(holder) == lever {
          expect moved == [lever]
        } else {
          expect moved == [] and game.turns_played == 0 and game.body == before.body
        }
      }
    }
  }
}
