// ## Putting a job to the arms

test "making tea fills the kettle first, and one arm can do both" {
  var game = Game.new(1)
  happened = game.play("make tea")
  expect happened.has(:done(:beryl, :fill)) and happened.has(:done(:beryl, :brew))
  expect game.household.has_tea_in_pot and game.hands.grip(:beryl) == :thing(:kettle)
  expect game.turns_played == 1
}

test "an arm has time for one wish in a turn" {
  var game = Game.new(1)
  expect game.play("fill the kettle and make tea").has(:done(:beryl, :fill))
  expect game.body.temper(:beryl).jobs == 1
}

test "a pointless wish takes no time" {
  var game = Game.new(1)
  expect game.play("wash the mug") == [:hitch(:mug_clean)] and game.turns_played == 0
}

test "there's no tea without a fire" {
  var game = Game.new(1)
  game.wait(11)
  expect game.play("make tea") == [:hitch(:stove_out)]
  _ = game.play("stoke the stove")
  _ = game.play("make tea")
  expect game.household.has_tea_in_pot
}

test "the frame is interlocked" {
  expect Game.new(1).play("set the road") == [:hitch(:no_train)]
  var game = with_express_accepted()
  expect game.play("signal and points") == [:hitch(:signal_locked), :hitch(:points_unwanted)]
}

test "a train has to be logged before the register is shown, and the cat fed before that" {
  var game = with_express_accepted()
  _ = game.play("set the road")
  game.wait(13)
  expect game.railway.hitch(game.hands, :show) == :log_behind
  expect game.play("log the train") == [:hitch(:cat_on_desk)]

  expect game.play("feed the cat and log the train").has(:done(:clive, :log))
  expect game.railway.hitch(game.hands, :show) is none
  expect not game.needs().has(:feed) and not game.needs().has(:log)
}

// The jobs that were put to the arms, leaving out any offer of a trade.
fn jobs_in(events: [Event]) -> List<Job> {
  events.filter_map(event => match event {
    :haggled(settlement) => Job { ..settlement.auction.job, tempted: none }
    :relief_sought(_, _, auction) => auction.job
    else => none
  })
}

test "a name applies to the brewing, the first lever of a road, a relief and the door" {
  call = Call { arm: :hilda, tone: :asked }
  expect jobs_in(Game.new(1).play("Hilda, make tea"))
    == [Job { chore: :fill }, Job { chore: :brew, call }]

  var game = with_express_accepted()
  expect jobs_in(game.play("Hilda, set the road"))
    == [Job { chore: :gates, call }, Job { chore: :signal }]
  expect jobs_in(game.play("Hilda, take over the signal")) == [Job { chore: :signal, call }]

  _ = game.play("log the train and make tea")
  game.wait(1)
  chore = game.doorstep.need() else panic("the first visitor comes at half past nine")
  expect jobs_in(game.play("Hilda, answer the door")) == [Job { chore, call }]
}

test "a wish in several steps stops at the one that nobody takes" {
  var game = with_express_accepted()
  for arm in Arm.all { game.body.temper(arm).tire(12) }
  [:haggled(gates)] = game.play("set the road") else panic("the signal isn't tried")
  [:haggled(kettle)] = game.play("make tea") else panic("the brewing isn't tried")
  expect gates.auction.job.chore == :gates and kettle.auction.job.chore == :fill
}

// ## Doing it

test "a clumsy arm sometimes botches a job, and it stays undone" {
  var botches = 0
  for seed in 0..50 {
    var game = Game.new(seed)
    is_botched = game.play("Gus must make tea").has(:botched(:gus, :brew))
    expect game.household.has_tea_in_pot != is_botched and game.household.is_floor_wet == is_botched
    if is_botched { botches += 1 }
  }

  expect 10 <= botches <= 30
}

// How many of 2,000 tries an arm botches.
fn botches(arm: Arm, chore: Chore, is_floor_wet: Bool) -> Int {
  var game = Game.new(1), count = 0
  if is_floor_wet { game.household.wet_floor() }
  for _ in 0..2000 {
    if game.fumbles(arm, chore) { count += 1 }
  }

  count
}

test "two jobs in five are botched by a clumsy arm, or at a wet door unless it's the mopping" {
  expect 740 <= botches(:clive, :feed, is_floor_wet: false) <= 860
  expect 740 <= botches(:fenella, :chat, is_floor_wet: true) <= 860
  expect botches(:fenella, :chat, is_floor_wet: false) == 0
  expect botches(:beryl, :mop, is_floor_wet: true) == 0
  expect botches(:gus, :stoke, is_floor_wet: true) == 0
}

test "things go round a feud until it's forgiven" {
  var game = Game.new(1)
  game.household.finish(:serve)
  game.aggrieve(:beryl, :let_down(:fill, :eustace))
  is_forgiven = each(false, true)
  if is_forgiven { _ = game.play("sorry, Beryl") }

  route: List<Arm> = [if is_forgiven { :eustace } else { :gus }, :beryl]
  expect game.play("Beryl must wash the mug")
    .any(event => event is :fetched(passed) and passed.route == route)
}

test "a visitor is pleased by the right chore, and no other" {
  var game = Game.new(each(0..20))
  expect game.play("answer the door") == [:hitch(:no_visitor)]
  _ = game.play("make tea")
  game.wait(5)
  visitor = game.doorstep.visit?.visitor else panic("the first visitor comes at half past nine")
  expect game.needs().has(visitor.wants)
  expect game.play(if visitor.wants == :wave { "chat" } else { "wave" }) == [:hitch(:wrong_welcome)]

  happened = game.play("answer the door")
  is_done = happened.any(event => event is :done(_, chore) and chore == visitor.wants)
  expect happened.has(:visitor_pleased(visitor)) == is_done
  expect (game.doorstep.visit is none) == is_done
}

// ## Promises

test "a promise that's kept is over" {
  var game = with_beryl_in_debt()
  expect game.play("fill the kettle").has(:repaid(:beryl, :eustace))
  expect game.body.temper(:beryl).promise is none
}

test "a promise that's broken becomes a feud" {
  var game = with_beryl_in_debt()
  game.body.temper(:beryl).is_busy = true
  _ = game.play("Eustace, fill the kettle")
  expect game.body.temper(:beryl).promise is none
  expect game.body.feuds() == [relay.Feud { sulker: :eustace, target: :beryl }]
}
