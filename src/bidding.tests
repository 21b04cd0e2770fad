import ./body { Nap, Promise }
import ./helpers { give_grievances }
import ./shifts { When }

fn winner(body: Body, hands: Hands, chore: Chore, call: Call? = none) -> Arm? {
  auction(body, hands, Job { chore, call }).winner
}

test "a job goes to the arm that loves it, until that arm is tired" {
  var body = Body.new()
  expect winner(body, Hands.new(), :bell) == :clive

  body.temper(:clive).tire(8)
  expect winner(body, Hands.new(), :bell) == :admiral
}

test "naming an arm sways it, but doesn't settle the matter" {
  body = Body.new()
  hands = Hands.new()
  expect winner(body, hands, :bell, Call { arm: :admiral, tone: :asked }) == :admiral
  expect winner(body, hands, :bell, Call { arm: :gus, tone: :asked }) == :clive
  expect winner(body, hands, :bell, Call { arm: :gus, tone: :ordered }) == :gus
  expect winner(body, hands, :bell, Call { arm: :dot, tone: :ordered }) == :clive
}

test "an arm on a lever can bid only while another would take the lever over" {
  var body = Body.new(), hands = Hands.new()
  hands.pull(:admiral, :signal)
  body.temper(:clive).is_busy = true
  expect winner(body, hands, :bell) == :admiral

  hands.pull(:gus, :gates)
  hands.pull(:hilda, :points)
  body.temper(:fenella).is_busy = true
  failed = auction(body, hands, Job { chore: :bell })
  expect failed.winner is none
  expect failed.bid(:admiral) == :tied(:signal) and failed.bid(:gus) == :tied(:gates)
  expect failed.bid(:clive) == :busy and failed.bid(:dot) == :out_of_reach
}

test "nobody takes a job that nobody is willing to do" {
  var body = Body.new()
  for arm in Arm.all { body.temper(arm).tire(6) }
  expect winner(body, Hands.new(), :wash) is none
}

test "a tie goes to the name that's first in the alphabet" {
  expect Arm.all.map(arm => "{arm.label}").is_sorted()
  expect winner(Body.new(), Hands.new(), :wave) == :dot

  var body = Body.new()
  body.temper(:dot).tire(2)
  expect winner(body, Hands.new(), :wave) == :dot
  body.temper(:dot).tire(2)
  expect winner(body, Hands.new(), :wave) == :fenella
}

test "each motive counts for what NOTES.md says" {
  var body = Body.new()
  edit temper = body.temper(:gus)
  temper.tire(7)
  temper.is_cheered = true
  temper.promise = Promise { chore: :feed, to: :clive }
  give_grievances(edit body, :gus, forgiven: 1, open: 2)

  mood = Motives {
    zeal: 2,
    liking: 0,
    tiredness: -3,
    grudges: -4,
    old_scores: 0,
    cheer: 2,
    promise: 0,
    trade: 0,
    call: 0,
  }

  ordered = Job { chore: :feed, call: Call { arm: :gus, tone: :ordered }, tempted: :gus }
  asked = Job { chore: :log, call: Call { arm: :gus, tone: :asked } }
  for_others = Job { chore: :bell, call: Call { arm: :clive, tone: :ordered }, tempted: :admiral }
  expect motives(body, :gus, ordered)
    == Motives { ..mood, liking: 3, promise: 5, trade: 3, call: 10 }
  expect motives(body, :gus, asked) == Motives { ..mood, liking: -2, call: 4 }
  expect motives(body, :gus, for_others) == mood
}

test "a sleeping arm is out of the running for a job or a lever, even if it's ordered" {
  var body = Body { ..Body.new(), nap: Nap { arm: :gus, until: When { turn: 6 } } }
  body.temper(:gus).is_busy = each(false, true)
  job = Job { chore: :gates, call: Call { arm: :gus, tone: :ordered } }
  for held in [auction(body, Hands.new(), job), relief(body, Hands.new(), job)] {
    expect held.bid(:gus) == :asleep and held.winner == :hilda
  }

  expect auction(body, Hands.new(), Job { chore: :mop }).bid(:gus) == :out_of_reach
}
