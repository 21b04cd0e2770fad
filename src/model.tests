// How the arms feel and bid, and what they find unfair, worked out from NOTES.md, README.md, the
// wishes and the events. It does its own arithmetic, so that one slip can't be in both it and the
// game. It shares only the game's types, and its tables of arms, chores, levers and trains. It
// takes the game's word for what it doesn't model, such as whether the line and the doorstep are
// clear.
import ./amends { Kindness, Reaction }
import ./arms { Arm, liking, reaches, skill }
import ./bidding { Auction, Bid, Call, Job, Motives }
import ./body { Nap, Promise }
import ./cabin { Chore, Lever }
import ./events { Event }
import ./game { Game }
import ./memory { Grievance, Wrong }
import ./shifts { When }
import ./trading { Settlement }
import ./wishes { Wish }

type Mood {
  tiredness: Int = 0,
  grudges: List<Grievance> = [],  // The open ones, oldest first.
  forgiven_this_week: Int = 0,    // Of those that date from this week.
  next_apology: When = When {},   // By the cabin's clock.
  may_be_thanked: Bool = false,
  is_thanked: Bool = false,
  owes: Promise? = none,
  jobs: Int = 0,
  disliked_jobs: Int = 0,
  chores: List<Chore> = [],  // In this turn.
  is_busy: Bool = false,
  lever: Lever? = none,
  turns_on_lever: Int = 0,
  minutes_to_sleep: Int = 0,
}

fn Mood.tire(edit self, amount: Int) { @tiredness = (@tiredness + amount).clamp(0, 12) }

pub type Model {
  moods: List<Mood> = List.filled(8, Mood {}),
  turns_played: Int = 0,
  now: When = When {},
  is_turn_used: Bool = false,
  has_been_kind: Bool = false,
  is_thirsty: Bool = true,
  shrimps: Int = 2,
  visitor_left_at: Int? = none,
  has_visitor: Bool = false,
  has_had_royal_train: Bool = false,  // In this week.
  train_offered_at: Int = 0,
  train_in_sight_at: Int = 0,
  due: List<Event> = [],  // What has to happen before the next job, or the end of the wish or turn.
}

pub fn Model.new() -> Model { Model {} }

fn Model.mood(self, arm: Arm) -> edit Mood { @moods[Int(arm)] }

pub fn Model.open_grievances(self, arm: Arm) -> List<Grievance> { @mood(arm).grudges }

fn Model.is_today(self, weekday: Str) -> Bool {
  ["Monday", "Tuesday", "Wednesday", "Thursday", "Friday", "Saturday"][@now.day % 6] == weekday
}

fn Model.minutes_since_nine(self) -> Int { @now.turn * 5 }

fn Model.awaits_royal_train(self) -> Bool { @is_today("Saturday") and not @has_had_royal_train }

fn Model.is_past_noon(self) -> Bool { @minutes_since_nine() >= 3 * 60 }

fn Model.motives(self, arm: Arm, job: Job) -> Motives {
  mood = @mood(arm)
  taste = liking(arm, job.chore)
  Motives {
    zeal: arm.zeal,
    liking: if taste == :loves { 3 } else if taste == :dislikes { -2 } else { 0 },
    tiredness: -(mood.tiredness / 2),
    grudges: -2 * mood.grudges.size,
    old_scores: if @is_today("Friday") { -min(mood.forgiven_this_week, 3) } else { 0 },
    cheer: if mood.is_thanked { 2 } else { 0 },
    promise: if mood.owes?.chore == job.chore { 5 } else { 0 },
    trade: if job.tempted == arm { 3 } else { 0 },
    call: if job.call?.arm != arm { 0 } else if job.call?.tone == :asked { 4 } else { 10 },
  }
}

fn total(bid: Bid) -> Int {
  :able(Motives {
    zeal,
    liking: taste,
    tiredness,
    grudges,
    old_scores,
    cheer,
    promise,
    trade,
    call,
  }) = bid else return 0

  zeal + taste + tiredness + grudges + old_scores + cheer + promise + trade + call
}

fn Model.bid(self, arm: Arm, job: Job, is_relief: Bool) -> Bid {
  if not reaches(arm, job.chore.place) { return :out_of_reach }
  if @mood(arm).minutes_to_sleep > 0 { return :asleep }
  if @mood(arm).is_busy { return :busy }
  if @mood(arm).lever is some(lever) and (is_relief or @relief(lever) is none) {
    return :tied(lever)
  }

  :able(@motives(arm, job))
}

fn Model.winner(self, job: Job, is_relief: Bool) -> Arm? {
  willing = Arm.all.filter(arm => total(@bid(arm, job, is_relief)) > 0)
  willing.min_by(arm => (-total(@bid(arm, job, is_relief)), arm.label))
}

fn Model.relief(self, lever: Lever) -> Arm? {
  @winner(Job { chore: lever.chore() }, is_relief: true)
}

fn Model.judge(self, auction: Auction, is_relief: Bool) {
  for arm in Arm.all { expect auction.bid(arm) == @bid(arm, auction.job, is_relief) }
  expect auction.winner == @winner(auction.job, is_relief)
}

// What's unfair to the winner about a job. Only the first reason that applies counts.
fn Model.imposition(self, winner: Arm, job: Job, is_relief: Bool) -> Wrong? {
  mood = @mood(winner)
  chore = job.chore
  is_disliked = liking(winner, chore) == :dislikes
  if job.call is some(call) and call.arm == winner {
    if total(@bid(winner, Job { ..job, call: none }, is_relief)) <= 0 { return :pressed(chore) }
    if call.tone == :ordered and is_disliked { return :pressed(chore) }
  }

  if liking(winner, chore) == :loves or mood.owes?.chore == chore or job.tempted == winner {
    return none
  }

  if is_disliked and mood.disliked_jobs > 0 { return :lumbered(chore) }
  idlers = Arm.all.filter(
    arm => @bid(arm, job, is_relief) is :able(_) and @mood(arm).jobs + 4 <= mood.jobs
  )
  idlers.min_by(arm => @mood(arm).jobs).map(idler => Wrong.overworked(chore, idler))
}

fn Model.wrongs(self, job: Job, is_relief: Bool) -> List<(Arm, Wrong)> {
  winner = @winner(job, is_relief) else return []
  var found = List<(Arm, Wrong)>()
  if @imposition(winner, job, is_relief) is some(wrong) { found.push((winner, wrong)) }

  would_have_won = @winner(Job { ..job, call: none }, is_relief)
  for arm in Arm.all {
    if arm == would_have_won and arm != winner and liking(arm, job.chore) == :loves {
      found.push((arm, :passed_over(job.chore, winner)))
    }

    if @mood(arm).owes == Promise { chore: job.chore, to: winner } {
      found.push((winner, :let_down(job.chore, arm)))
    }
  }

  found
}

fn Model.expect_grievances(edit self, wrongs: [(Arm, Wrong)]) {
  for (arm, wrong) in wrongs { @due.push(:wronged(arm, Grievance { wrong, when: @now })) }
}

fn Model.work(edit self, arm: Arm, chore: Chore) {
  frost = if @is_today("Tuesday") and chore.place == :frame { 2 } else { 0 }
  edit mood = @mood(arm)
  mood.tire(frost + if skill(arm, chore) == :deft { 2 } else { 3 })
  mood.jobs += 1
  expect mood.minutes_to_sleep == 0
  if liking(arm, chore) == :dislikes { mood.disliked_jobs += 1 }
  mood.chores.push(chore)
  expect mood.chores.size == 1 or mood.chores == [:fill, :brew]  // No other two fit in a turn.
  mood.may_be_thanked = true
  mood.is_thanked = false
  if mood.owes is some(promise) and promise.chore == chore {
    mood.owes = none
    @due.push(:repaid(arm, promise.to))
  }

  for edit debtor in @moods {
    if debtor.owes == Promise { chore, to: arm } { debtor.owes = none }
  }

  @is_turn_used = true
}

fn Model.hand_over(edit self, lever: Lever, from: Arm, job: Job) {
  to = @winner(job, is_relief: true) else panic("nobody would take {lever} from {from}")
  @expect_grievances(@wrongs(job, is_relief: true))
  expect @mood(from).lever.take() == lever
  @mood(to).lever = lever
  @mood(to).turns_on_lever = 0
  @work(to, lever.chore())
  @due.push(:handed_over(lever, from, to))
}

fn Model.settle(edit self, settlement: Settlement) {
  job = settlement.auction.job
  expect @due == []

  // An arm that has filled the kettle for this wish may go on to make the tea.
  for at, mood in copy @moods {
    may_brew = mood.chores == [:fill] and reaches(Arm.all[at], :stove)
    if not mood.chores.is_empty() and not may_brew { @moods[at].is_busy = true }
  }

  @judge(settlement.auction, is_relief: false)
  expect job.tempted == settlement.trade?.taker
  arm = settlement.auction.winner else return

  if settlement.trade is some(trade) {
    debtor = @mood(trade.debtor)
    expect arm == trade.taker and @winner(Job { ..job, tempted: none }, false) == trade.debtor
    expect debtor.tiredness >= 2 or liking(trade.debtor, job.chore) == :dislikes
    expect job.call?.arm != trade.debtor and debtor.owes is none
    expect reaches(trade.debtor, trade.in_return.place)
  }

  @expect_grievances(@wrongs(job, is_relief: false))
  if @mood(arm).lever is some(lever) { @hand_over(lever, arm, Job { chore: lever.chore() }) }
  @work(arm, job.chore)
  @due.push(:done(arm, job.chore))
  if settlement.trade is some(trade) {
    @mood(trade.debtor).owes = Promise { chore: trade.in_return, to: arm }
  }
}

fn Model.forgive(edit self, arm: Arm) -> Grievance? {
  if @mood(arm).grudges.is_empty() { return none }
  grievance = @mood(arm).grudges.remove(0)
  monday = @now.day - @now.day % 6
  if grievance.when.day >= monday { @mood(arm).forgiven_this_week += 1 }
  grievance
}

fn Model.be_kind(edit self, kindness: Kindness, arm: Arm) -> Event {
  if @has_been_kind { return :hitch(:beak_busy) }
  reaction: Reaction = match kindness {
    :apology => {
      if @mood(arm).grudges.is_empty() { return :reacted(arm, :nothing_to_forgive) }
      next = @mood(arm).next_apology
      if (@now.day, @now.turn) < (next.day, next.turn) { return :reacted(arm, :too_soon) }
      @mood(arm).next_apology = When { ..@now, turn: @now.turn + 12 }
      :forgave(@forgive(arm) else panic("it has one open"))
    }
    :thanks => {
      if not @mood(arm).may_be_thanked { return :reacted(arm, :suspicious) }
      @mood(arm).may_be_thanked = false
      @mood(arm).is_thanked = true
      :cheered
    }
    :shrimp => {
      if @shrimps == 0 { return :hitch(:no_shrimps) }
      @shrimps -= 1
      @mood(arm).tiredness = 0
      :ate(@forgive(arm))
    }
  }

  @has_been_kind = true
  @is_turn_used = true
  :reacted(arm, reaction)
}

fn Model.tick_off(edit self, event: Event) {
  expect @due.has(event)
  if @due.find(event) is some(at) { _ = @due.remove(at) }
}

fn Model.see(edit self, event: Event) {
  match event {
    :haggled(settlement) => @settle(settlement)
    :relief_sought(holder, lever, auction) => {
      expect @mood(holder).lever == lever and auction.job.chore == lever.chore()
      @judge(auction, is_relief: true)
      if auction.winner is not none { @hand_over(lever, holder, auction.job) }
    }
    :done(arm, chore) => {
      @tick_off(event)
      @mood(arm).lever = chore.lever()
      @mood(arm).turns_on_lever = 0
      if chore == :brew and replace(edit @is_thirsty, false) {
        for edit mood in @moods { mood.tire(-2) }
      }
    }
    :botched(arm, chore) => @tick_off(:done(arm, chore))
    :handed_over(_, _, _) | :repaid(_, _) | :ached(_, _) | :woke(_) => @tick_off(event)
    :wronged(arm, grievance) => {
      @tick_off(event)
      @mood(arm).grudges.push(grievance)
    }
    :idled => @is_turn_used = true
    :got_thirsty => @is_thirsty = true
    :visitor_pleased(_) | :visitor_gave_up(_) => {
      if event == :visitor_pleased(:postwoman) { @shrimps += 2 }
      if event == :visitor_pleased(:neighbor) { @shrimps += 1 }
      @visitor_left_at = @turns_played
      @has_visitor = false
    }
    :visitor_arrived(_) => @has_visitor = true
    :train_offered(service) => {
      expect (service == :royal) == (@awaits_royal_train() and @minutes_since_nine() >= 2 * 60)
      if service == :royal { @has_had_royal_train = true } else { expect not @is_past_noon() }
      @train_offered_at = @turns_played
    }
    :train_in_sight(_) => @train_in_sight_at = @turns_played
    :train_passed(service, turns_late) => {
      length = service.length + if @is_today("Thursday") { 20 / 5 } else { 0 }
      expect @turns_played - @train_in_sight_at == length
        or (service.needs_token and @turns_played - @train_in_sight_at > length)
      expect turns_late == @turns_played - (@train_offered_at + 3 + length)
    }
    :week_ended(_) => {
      @has_had_royal_train = false
      for edit mood in @moods { mood.forgiven_this_week = 0 }
    }
    :shift_ended(_, _, _) => {
      @now = When { day: @now.day + 1 }
      for edit mood in @moods {
        mood = Mood { ..mood, tiredness: 0, jobs: 0, disliked_jobs: 0 }
      }
    }
    else => {}
  }
}

fn Model.end_wish(edit self) {
  for edit mood in @moods { mood.is_busy = not mood.chores.is_empty() }
}

fn Model.compare(self, game: Game) {
  expect @due == []
  expect game.turns_played == @turns_played and game.shrimps == @shrimps
  for arm in Arm.all {
    temper = game.body.temper(arm)
    mood = @mood(arm)
    expect temper.tiredness == mood.tiredness and temper.jobs == mood.jobs
    expect temper.memory.unforgiven() == mood.grudges and temper.promise == mood.owes
    expect game.body.is_asleep(arm) == (mood.minutes_to_sleep > 0)
    if mood.minutes_to_sleep > 0 { expect game.hands.grip(arm) == :empty }
  }
}

// The job that was wished for has the head's name on it. The kettle comes before the tea, just
// once, and has that name only if no arm would fill it unasked.
fn Model.check_names(self, wished: Job, events: [Event]) {
  var steps = events.filter_map(event => match event {
    :haggled(settlement) => Job { ..settlement.auction.job, tempted: none }
    else => none
  })

  if wished.chore == :brew and steps.first()?.chore == :fill {
    has_volunteer = @winner(Job { chore: :fill }, is_relief: false) is not none
    expect steps.remove(0).call == if has_volunteer { none } else { wished.call }
  }

  expect steps.is_empty() or steps == [wished]
}

// A relief is for the lever that was named, and is refused if the arm that was named hasn't it.
fn Model.check_lever(self, arm: Arm, lever: Lever, events: [Event]) {
  if @mood(arm).lever == lever {
    expect events[0] is :relief_sought(holder, sought, _) and holder == arm and sought == lever
  } else {
    holder = Arm.all.first_where(other => @mood(other).lever == lever)
    expect events == [:wrong_lever(arm, @mood(arm).lever, lever, holder)]
  }
}

fn Model.sleeper(self) -> Arm? { Arm.all.first_where(arm => @mood(arm).minutes_to_sleep > 0) }

// A nap is refused just when an arm is asleep, or nobody will take over this one's lever.
fn Model.follow_nap(edit self, arm: Arm, events: [Event]) {
  if @sleeper() is some(sleeper) {
    until = When { ..@now, turn: @now.turn + @mood(sleeper).minutes_to_sleep / 5 }
    expect events == [:nap_refused(Nap { arm: sleeper, until })]
    return
  }

  is_stuck = @mood(arm).lever is some(lever) and @relief(lever) is none
  for event in events { @see(event) }
  expect not events.any(event => event is :wronged(victim, _) and victim == arm)
  if is_stuck {
    expect events is [:relief_sought(_, _, _), :hitch(:nap_on_lever)]
  } else {
    expect events.last() == :dropped_off(arm)
    @mood(arm).minutes_to_sleep = 30
    @is_turn_used = true
  }
}

fn Model.wake(edit self, arm: Arm) {
  @mood(arm).minutes_to_sleep = 0
  @mood(arm).tiredness = 0
  @due.push(:woke(arm))
}

// `game` is as the wish left it.
pub fn Model.follow_wish(edit self, wish: Wish, events: [Event], game: Game) {
  if wish is :be_kind(kindness, arm) { expect events == [@be_kind(kindness, arm)] }
  if wish is :job(job) { @check_names(job, events) }
  if wish is :relieve(:named_on(arm, lever), _) { @check_lever(arm, lever, events) }
  if wish is :nap(arm) {
    @follow_nap(arm, events)
  } else {
    for event in events { @see(event) }
  }

  @end_wish()
  @compare(game)
}

pub fn Model.follow_turn(edit self, events: [Event], game: Game) {
  if replace(edit @is_turn_used, false) {
    @pass_time(has_train_passed: events.any(event => event is :train_passed(_, _)))
    expect events.any(event => event is :visitor_arrived(_)) == @is_visitor_due()
  } else {
    expect events.is_empty()
  }

  is_clear =
    game.railway.train is none and game.doorstep.visit is none and not @awaits_royal_train()
  expect events.any(event => event is :shift_ended(_, _, _)) == (@is_past_noon() and is_clear)
  if @is_past_noon() and is_clear and @sleeper() is some(arm) { @wake(arm) }
  for event in events { @see(event) }
  @compare(game)
}

fn Model.is_visitor_due(self) -> Bool {
  if @has_visitor or @is_past_noon() { return false }
  left_at = @visitor_left_at else return @minutes_since_nine() == 30
  (@turns_played - left_at) * 5 >= if @is_today("Wednesday") { 10 } else { 20 }
}

fn Model.pass_time(edit self, has_train_passed: Bool) {
  @turns_played += 1
  @now.turn += 1
  @has_been_kind = false
  if @sleeper() is some(arm) {
    @mood(arm).minutes_to_sleep -= 5
    if @mood(arm).minutes_to_sleep == 0 { @wake(arm) }
  }

  for at, arm in Arm.all {
    edit mood = @moods[at]
    mood.chores.clear()
    mood.is_busy = false
    if @turns_played % 4 == 0 and not @is_thirsty { mood.tire(-1) }
    if has_train_passed { mood.lever = none }

    lever = mood.lever else continue
    mood.turns_on_lever += 1
    if mood.turns_on_lever >= 3 { mood.tire(1) }
    if mood.turns_on_lever == 3 { @due.push(:ached(arm, lever)) }
    if mood.turns_on_lever == 6 { @expect_grievances([(arm, :left_holding(lever))]) }
  }
}
