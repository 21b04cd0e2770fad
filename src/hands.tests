test "a thing is left where the last arm to hold it put it down" {
  var hands = Hands.new()
  hands.pick_up(:beryl, :kettle)
  hands.pass(:beryl, :dot)
  expect hands.holder(:thing(:kettle)) == :dot and hands.grip(:beryl) == :empty

  expect hands.put_down(:dot) == :kettle
  expect hands.holder(:thing(:kettle)) is none and hands.resting_place(:kettle) == :window
}

test "a lever can be handed over, but not put down" {
  var hands = Hands.new()
  hands.pull(:admiral, :signal)
  expect hands.put_down(:admiral) is none
  expect hands.lever_of(:admiral) == :signal

  hands.pass(:admiral, :gus)
  expect hands.lever_of(:gus) == :signal and hands.grip(:admiral) == :empty
}

test "putting the levers back leaves other things in hand" {
  var hands = Hands.new()
  hands.pull(:gus, :gates)
  hands.pick_up(:clive, :pen)
  hands.put_levers_back()
  expect not hands.is_pulled(:gates) and hands.grip(:clive) == :thing(:pen)
}
