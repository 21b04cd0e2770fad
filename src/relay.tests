import ./cabin { Lever }

test "an arm that can reach a thing picks it up for itself" {
  var hands = Hands.new()
  relay = fetch(edit hands, :kettle, :beryl, [])
  expect relay.route == [:beryl] and relay.lifted_from == :stove
}

test "a far thing is passed along, and a full arm puts its own thing down first" {
  var hands = Hands.new()
  hands.pick_up(:eustace, :mop)
  relay = fetch(edit hands, :mug, :beryl, [])
  expect relay.route == [:eustace, :beryl] and relay.set_aside == [(:eustace, :mop)]
  expect hands.grip(:beryl) == :thing(:mug) and hands.grip(:eustace) == :empty
}

test "a thing goes round a feud if it can, and through it if it must" {
  var hands = Hands.new()
  feud = Feud { sulker: :beryl, target: :eustace }
  round = fetch(edit hands, :mug, :beryl, [feud])
  expect round.route == [:gus, :beryl] and round.feud == feud and round.is_detour

  feuds = Arm.all.map(target => Feud { sulker: :beryl, target })
  through = fetch(edit hands, :pen, :beryl, feuds)
  expect through.route == [:eustace, :beryl] and through.feud == feud and not through.is_detour
}

test "any thing gets to any free arm, whichever arms are on the levers" {
  spare = each([Arm.admiral, :fenella, :gus, :hilda])
  for thing in Thing.all {
    for first in Arm.all {
      for second in Arm.all {
        var hands = Hands.new()
        on_levers = Arm.all.filter(arm => reaches(arm, :frame) and arm != spare)
        if on_levers.has(second) { continue }

        _ = fetch(edit hands, thing, first, [])
        _ = hands.put_down(first)
        for at, arm in on_levers { hands.pull(arm, Lever.all[at]) }
        _ = fetch(edit hands, thing, second, [])
        expect hands.grip(second) == :thing(thing)
      }
    }
  }
}
