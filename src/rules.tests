// Whole games, with the rules in NOTES.md checked after every wish.
import random { Rng }
import ./arms { Arm, can_meet, reaches, skill }
import ./bidding { Auction, Call, Job, Tone }
import ./cabin { Chore, Lever }
import ./events { Event }
import ./fairness
import ./game { Game }
import ./hands { Grip }
import ./heads { careless_line, contrite_line, drowsy_line, easygoing_line }
import ./memory { Grievance }
import ./model { Model }
import ./page { capitalized }
import ./probation { Ending, Standing }
import ./shifts { Shift }
import ./trading
import ./wishes

// ## The onlooker

// An onlooker's own account of the cabin, kept from nothing but the events.
pub data Onlooker {
  holding: Map<Arm, Grip> = Map(),
  grievances: List<(Arm, Grievance)> = [],
  auctions: List<(Text, Auction)> = [],  // Each has its heading.
  chosen: Arm? = none,
  has_given_token: Bool = false,
  trains_passed: Int = 0,
  record: Shift = Shift {},
  marks: List<Size> = [],
  weeks_judged: Int = 0,
  model: Model = Model.new(),
}

fn true_marks(record: Shift) -> Size {
  faults = record.late_trains + 2 * record.diverted_trains + 2 * record.lost_visitors
  [0, 2, 6].count(allowed => faults <= allowed) + if record.was_royal_train_on_time { 2 } else { 0 }
}

fn Onlooker.grasp(edit self, arm: Arm, grip: Grip) {
  expect not @holding.has(arm) and not @holding.values().has(grip)
  @holding[arm] = grip
}

fn Onlooker.release(edit self, arm: Arm, grip: Grip) { expect @holding.swap_remove(arm) == grip }

fn Onlooker.judge(edit self, heading: Str, auction: Auction) {
  @auctions.push((heading, auction))
  var best = 0
  for arm in Arm.all {
    bid = auction.bid(arm)
    expect (bid == :out_of_reach) != reaches(arm, auction.job.chore.place)
    if bid is :tied(lever) { expect @holding.get(arm) == :lever(lever) }
    if bid is :able(motives) { best = max(best, motives.willingness()) }
  }

  match auction.winner {
    some(arm) => {
      expect auction.bid(arm) is :able(motives) and motives.willingness() == best and best > 0
    }
    none => { expect best == 0 }
  }
}

fn Onlooker.see(edit self, event: Event) {
  match event {
    :haggled(settlement) => {
      @judge(capitalized(settlement.auction.job.chore.wish), settlement.auction)
      @chosen = settlement.auction.winner
    }
    :relief_sought(holder, lever, auction) => {
      @judge("Take {lever.label} from {holder.label}", auction)
      @chosen = auction.winner
    }
    :relief_found(holder, lever, auction) => {
      @judge("Take {lever.label} from {holder.label}", auction)
      expect holder == @chosen and @holding.get(holder) == :lever(lever)
    }
    :put_down(arm, thing) => @release(arm, :thing(thing))
    :fetched(relay) => {
      for (arm, thing) in relay.set_aside { @release(arm, :thing(thing)) }
      if relay.lifted_from is some(place) {
        expect reaches(relay.route[0], place)
        @grasp(relay.route[0], :thing(relay.thing))
      }

      for at in 1..relay.route.size {
        expect can_meet(relay.route[at - 1], relay.route[at])
        @release(relay.route[at - 1], :thing(relay.thing))
        @grasp(relay.route[at], :thing(relay.thing))
      }
    }
    :handed_over(lever, from, to) => {
      expect reaches(to, :frame) and (@chosen == from or @chosen == to)
      @release(from, :lever(lever))
      @grasp(to, :lever(lever))
    }
    :done(arm, chore) | :botched(arm, chore) => {
      expect arm == @chosen and @holding.get(arm) == chore.tool.map(tool => Grip.thing(tool))
      if event is :done(_, _) and chore.lever() is some(lever) { @grasp(arm, :lever(lever)) }
      if event == :done(arm, :token) { @has_given_token = true }
    }
    :train_passed(service, turns_late) => {
      held = @holding.values()
      expect held.has(:lever(:gates)) and held.has(:lever(:signal)) and turns_late >= 0
      expect held.has(:lever(:points)) == service.uses_points
      expect replace(edit @has_given_token, false) == service.needs_token
      @holding.retain((_, grip) => grip is not :lever(_))
      @trains_passed += 1
      if turns_late == 0 { @record.punctual_trains += 1 } else { @record.late_trains += 1 }
      if service == :royal { @record.was_royal_train_on_time = turns_late == 0 }
    }
    :train_offered(:royal) => @record.was_royal_train_offered = true
    :train_diverted(_) => @record.diverted_trains += 1
    :visitor_pleased(_) => @record.pleased_visitors += 1
    :visitor_gave_up(_) => @record.lost_visitors += 1
    :shift_ended(shift, _, marks_this_week) => {
      expect shift == Shift { ..@record, now: shift.now }
      @marks.push(true_marks(@record))
      expect marks_this_week == @marks.sum()
      @record = Shift {}
    }
    :week_ended(standing) => {
      expect @marks.size == 6
      @check_standing(standing)
      @marks.clear()
      @weeks_judged += 1
    }
    :day_began(now) => {
      expect now.day == 6 * @weeks_judged + @marks.size and @marks.size < 6
    }
    :wronged(arm, grievance) => @grievances.push((arm, grievance))
    else => {}
  }
}

fn Onlooker.check_standing(self, standing: Standing) {
  expect standing.marks == @marks
  for arm in Arm.all {
    open = @model.open_grievances(arm)
    recent = @grievances
      .filter(each => each.0 == arm and each.1.when.day >= 6 * @weeks_judged)
      .map(each => each.1)
    expect (standing.objection(arm) is none) == (open.is_empty() and recent.size <= 2)
    objection = standing.objection(arm) else continue
    expect objection.open == open.size and objection.this_week == recent.size
    expect objection.recalled == (open.first() else recent.last())
  }
}

fn Onlooker.follow(edit self, events: [Event], game: Game) {
  for event in events { @see(event) }
  for arm in Arm.all {
    expect game.hands.grip(arm) == (@holding.get(arm) else :empty)
    expect game.body.temper(arm).memory.grievances
      == @grievances.filter(each => each.0 == arm).map(each => each.1)
  }
}

pub fn Onlooker.watch(edit self, edit game: Game, line: Str) {
  for request in wishes.parse(line) catch e { panic("can't parse {line}: {e}") } {
    :wish(wish) = request else continue
    events = game.grant(wish)
    @follow(events, game)
    @model.follow_wish(wish, events, game)
  }

  aftermath = game.end_turn()
  @follow(aftermath, game)
  @model.follow_turn(aftermath, game)
  @check_standing(game.standing())
}

// ## The games that it watches

test "the rules hold under an easygoing head" (seed: u32) {
  var game = Game.new(seed), onlooker = Onlooker {}, rng = random.new(seed)
  for _ in 0..150 { onlooker.watch(edit game, easygoing_line(game, edit rng)) }
}

test "the rules hold for a fortnight, and each of its weeks is judged once" {
  seed = each(0..4)
  var game = Game.new(seed), onlooker = Onlooker {}, rng = random.new(seed)
  for _ in 0..1000 {
    if game.shift.now.day == 12 { break }
    is_stuck = game.shift.is_past_noon()
    onlooker.watch(
      edit game,
      if is_stuck { contrite_line(game) } else { easygoing_line(game, edit rng) },
    )
  }

  expect onlooker.weeks_judged == 2
}

// The model says nothing about a kind of grievance that the games never give cause for.
test "the games that are watched raise every kind of grievance" {
  var kinds = Set<Text>()
  for seed in 0..10 {
    var game = Game.new(seed), onlooker = Onlooker {}, rng = random.new(seed)
    for _ in 0..100 { onlooker.watch(edit game, easygoing_line(game, edit rng)) }
    for _ in 0..50 { onlooker.watch(edit game, careless_line(game, edit rng)) }
    for (_, grievance) in onlooker.grievances { kinds.add("{grievance.wrong}".cut('(').0) }
  }

  expect kinds.size == 6
}

// A day of the first week, counting from 0.
type Weekday = Int where 0 <= it < 6

test "the rules hold under a careless head, who can always make up and run a train" (
  seed: u32,
  first_day: Weekday,
) {
  var game = Game.new(seed), onlooker = Onlooker {}, rng = random.new(seed)
  while game.shift.now.day < first_day { onlooker.watch(edit game, "wait") }
  for _ in 0..150 { onlooker.watch(edit game, careless_line(game, edit rng)) }

  passed = onlooker.trains_passed
  for _ in 0..200 {
    if onlooker.trains_passed > passed { break }
    onlooker.watch(edit game, contrite_line(game))
  }

  expect onlooker.trains_passed > passed
}

test "the rules hold when some arm is nearly always asleep" (seed: u32) {
  var game = Game.new(seed), onlooker = Onlooker {}, rng = random.new(seed)
  for _ in 0..150 { onlooker.watch(edit game, drowsy_line(game, edit rng)) }
}

// ## Winning a week

// Whether a job would be taken by an arm that won't botch it, with no arm wronged.
fn goes_smoothly(game: Game, job: Job) -> Bool {
  auction = trading.negotiate(game.body, game.hands, job).auction
  auction.winner is some(arm)
    and skill(arm, job.chore) != :clumsy
    and fairness.wrongs(game.body, auction).is_empty()
}

// Names an arm only if that makes the job go smoothly, or gets it taken when it's gone 13:00.
fn tactful_wish(game: Game, chore: Chore) -> Job {
  calls = [Tone.asked, :ordered].flat_map(tone => Arm.all.map(arm => Call { arm, tone }))
  jobs = [Job { chore }] + calls.map(call => Job { chore, call })
  if jobs.first_where(job => goes_smoothly(game, job)) is some(job) { return job }

  is_overdue = game.shift.now.turn >= 48
  taken = jobs.first_where(
    job => trading.negotiate(game.body, game.hands, job).auction.winner is not none
  )
  if is_overdue and taken is some(job) { job } else { Job { chore } }
}

// A head that knows its arms, but not the dice. It sets the road no sooner than it has to.
fn play_tactfully(edit game: Game) -> List<Event> {
  is_early = game.railway.train is some(train) and train.in_sight_at() - game.turns_played > 1
  for arm in game.body.sulkers() { _ = game.grant(:be_kind(:apology, arm)) }
  if Arm.all.first_where(arm => game.body.temper(arm).tiredness >= 8) is some(arm) {
    _ = game.grant(:be_kind(:shrimp, arm))
  }

  var chores = game.needs().filter(chore => not (is_early and chore.lever() is not none))
  if not game.household.has_tea_in_pot { chores.push_unique(:brew) }
  for chore in chores { _ = game.grant(:job(tactful_wish(game, chore))) }
  _ = game.grant(:wait)
  game.end_turn()
}

test "a tactful head finishes every week, and can be confirmed, but isn't always" {
  var endings = List<Ending>()
  for seed in 0..20 {
    var game = Game.new(seed)
    for _ in 0..400 {
      for event in play_tactfully(edit game) {
        if event is :week_ended(standing) { endings.push(standing.ending()) }
      }

      if game.shift.now.day == 6 { break }
    }
  }

  expect endings.size == 20
  expect endings.has(:confirmed) and endings.has(:respected) and endings.has(:liked)
}
