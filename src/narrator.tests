import ./bidding { Job }
import ./body { Nap }
import ./cabin { Chore }
import ./hands { Hands }
import ./helpers { give_grievances, unwrapped }
import ./probation
import ./shifts { When }

// The text with its layout taken out, and the cues that the arms were given.
fn narration(event: Event, body: Body, hands: Hands) -> (Text, List<Prompt>) {
  var narrator = Narrator.new(1), page = Page.new()
  narrator.tell(edit page, [event], Situation { body, hands, is_thirsty: false })
  (unwrapped(page.lines), narrator.prompter.next.keys())
}

fn haggling(body: Body, hands: Hands, job: Job) -> (Text, List<Prompt>) {
  narration(:haggled(trading.negotiate(body, hands, job)), body, hands)
}

fn with_gus_stuck_on_the_gates() -> (Body, Hands) {
  var body = Body.new(), hands = Hands.new()
  for arm in Arm.all { body.temper(arm).tire(12) }
  hands.pull(:gus, :gates)
  (body, hands)
}

test "it's the winner that speaks up for a job, and not its rival" {
  (_, cues) = haggling(Body.new(), Hands.new(), Job { chore: :signal })
  expect cues.filter(prompt => prompt.cue == :loves)
    == [Prompt { cue: :loves, arm: :admiral, topic: "signal" }]
}

test "Beryl isn't the only arm with something to say about the tea" {
  (_, cues) = haggling(Body.new(), Hands.new(), Job { chore: :brew })
  expect cues.any(prompt => prompt.arm != :beryl)
}

test "a job that's open to all is talked over by more than one arm" {
  (_, cues) = haggling(Body.new(), Hands.new(), Job { chore: each(Chore.all) })
  expect Set.of(cues.map(prompt => prompt.arm)).size >= 2
}

test "each arm that turns a job down gives its own reason, and the advice fits" {
  (tired, hands) = with_gus_stuck_on_the_gates()
  var body = tired
  body.temper(:beryl).is_busy = true
  job = Job { chore: :stoke, call: Call { arm: :dot, tone: :asked } }

  (text, cues) = haggling(body, hands, job)
  expect text.contains("Nobody will stoke the stove: Beryl is busy")
  expect text.ends_with(
    `the stove. Tiredness is in the way, so "wait" may help. `
      + `A nap may help: try "Eustace, nap". `
      + `You can type "Eustace must stoke the stove", at the price of a grudge.`
  )
  expect cues == [
    Prompt { cue: :busy, arm: :beryl },
    Prompt { cue: :too_far, arm: :dot },
    Prompt { cue: :tired, arm: :eustace },
    Prompt { cue: :tied, arm: :gus },
  ]

  body.temper(:eustace).is_busy = true
  expect haggling(body, hands, job).0.ends_with("Try again when one of them is free.")
}

test "no order is advised when every arm in the running is at -10 or below" {
  (tiredness, advice) = each(
    (2, `You can type "Hilda must fill the kettle", at the price of a grudge.`),
    (4, "No order would do. You must make amends first."),
  )
  var body = Body.new()
  for (arm, open) in [(Arm.beryl, 8), (Arm.eustace, 6), (Arm.hilda, 5)] {
    give_grievances(edit body, arm, open: open)
  }

  // With nobody named, Beryl and Eustace are at -11, and Hilda is at -9 or -10.
  body.temper(:hilda).tire(tiredness)
  call: Call? = each(none, Call { arm: :hilda, tone: :asked }, Call { arm: :beryl, tone: :ordered })
  (text, _) = haggling(body, Hands.new(), Job { chore: :fill, call })
  expect text.ends_with("the sink. Beryl, Eustace and Hilda are owed an apology. {advice}")
}

test "rest isn't advised when it would bring round only an arm that's on a lever" {
  is_on_lever = each(false, true)
  var body = Body.new(), hands = Hands.new()
  if is_on_lever { hands.pull(:gus, :gates) }
  body.temper(:gus).tire(12)
  for arm in [Arm.clive, :eustace] { body.temper(arm).is_busy = true }

  (text, _) = haggling(body, hands, Job { chore: :feed })
  expect text.contains("Gus is unwilling at -1")
  expect text.contains("Tiredness is in the way") != is_on_lever
  expect text.contains("A nap may help") != is_on_lever
}

test "a lever that nobody takes over stays where it is" {
  (body, hands) = with_gus_stuck_on_the_gates()
  relief = bidding.relief(body, hands, Job { chore: :gates })
  (text, _) = narration(:relief_sought(:gus, :gates, relief), body, hands)
  expect text.contains("Nobody will take the gate lever from Gus: Admiral is unwilling at -4")
  expect text.ends_with("Gus keeps hold.")
}

test "an arm that holds back quotes only a grievance that was open when it bid" {
  var body = Body.new()
  for arm in Arm.all {
    body.temper(arm).tire(12)
    give_grievances(edit body, arm, forgiven: 1)
    for day in 1..3 { give_grievances(edit body, arm, open: 1, when: When { day }) }
  }

  settlement = trading.negotiate(body, Hands.new(), Job { chore: each(Chore.all) })
  for arm in Arm.all {
    give_grievances(edit body, arm, open: 1, when: When { day: 3 })
  }

  (text, _) = narration(:haggled(settlement), body, Hands.new())
  expect text.contains("On Tuesday") or text.contains("On Wednesday")
  expect not text.contains("On Monday") and not text.contains("On Thursday")
}

fn ending_for(marks: List<Size>, body: Body) -> (Text, List<Prompt>) {
  narration(:week_ended(probation.reckon(marks, body, week: 0)), body, Hands.new())
}

test "the ending goes by 16 marks and six votes, and each has its own scene" {
  (saturday, votes, heading, topic) = each(
    (4, 6, "CONFIRMED", "confirmed"),
    (4, 5, "RESPECTED BUT NOT LIKED", "respected"),
    (2, 6, "LIKED BUT NOT RESPECTED", "liked"),
    (3, 8, "LIKED BUT NOT RESPECTED", "liked"),
    (2, 5, "NEITHER USE NOR ORNAMENT", "neither"),
  )
  var body = Body.new()
  for arm in Arm.all[votes..] { give_grievances(edit body, arm, open: 1) }

  (text, cues) = ending_for([3, 2, 2, 3, 2, saturday], body)
  expect text.count("votes for you.") == votes and text.count("votes against you.") == 8 - votes
  expect text.contains(
    "Marks {12 + saturday}, and you needed 16 Votes {votes}, and you needed 6 {heading} "
  )
  expect cues.map(prompt => prompt.arm)[..8] == Arm.all.map(arm => some(arm))
  expect cues[8..] == [Prompt { cue: :ending, topic }]
}

test "an arm that votes against the head recalls a grievance that lost its vote" {
  arm = each(Arm.all)
  (forgiven, cue, day) =
    each((1, Cue.votes_unappeased, "Tuesday"), (3, Cue.votes_fed_up, "Wednesday"))
  var body = Body.new()
  for on in 0..3 {
    give_grievances(edit body, arm, open: 1, when: When { day: on })
  }

  for _ in 0..forgiven { _ = body.temper(arm).memory.forgive() }

  (text, cues) = ending_for([], body)
  expect text.contains("{arm.label} On {day} at 09:00 I was made to mop the floor")
  expect text.contains("{arm.label} votes against you.") and cues.has(Prompt { cue, arm })
}

test "an arm that's held back by old scores says so, and doesn't offer" {
  var body = Body { ..Body.new(), day: 4 }
  for arm in [Arm.beryl, :eustace] { body.temper(arm).is_busy = true }
  give_grievances(edit body, :gus, forgiven: 2)

  (text, cues) = haggling(body, Hands.new(), Job { chore: :brew })
  expect cues.last() == Prompt { cue: :rakes_up, arm: :gus }
  expect text.ends_with(`the stove. You can type "Gus must make tea", at the price of a grudge.`)
}

test "a sleeping arm answers in its sleep, and its bid says why" {
  var body = Body { ..Body.new(), nap: Nap { arm: :gus, until: When { turn: 6 } } }
  for arm in [Arm.beryl, :eustace] { body.temper(arm).is_busy = true }

  (text, cues) = haggling(body, Hands.new(), Job { chore: :brew })
  expect cues.last() == Prompt { cue: :asleep, arm: :gus }
  expect text.contains("Gus is asleep") and text.ends_with("Try again when one of them is free.")
}
