// The cabin as a whole: granting wishes, and letting time pass.
import random { Rng }
import ./amends { Kindness, is_ready_to_forgive }
import ./arms { Arm, reaches, skill }
import ./bidding { Auction, Call, Job }
import ./body { Body, Nap, Promise, gives_jobs, keeps_grievances }
import ./cabin { Chore, Lever }
import ./events { Event, Hitch }
import ./fairness
import ./hands { Hands, has_same_levers, keeps_levers, moves_only, moves_only_that_of }
import ./household { Household }
import ./memory { Grievance, Wrong }
import ./probation { Standing }
import ./railway { Railway }
import ./relay
import ./shifts { Shift, When }
import ./trading
import ./troubles { Trouble, trouble_on }
import ./visitors { Doorstep }
import ./wishes { Holder, Wish }

part game/jobs, game/reliefs, game/naps, game/grievances

const turns_between_rests = 4
const turns_until_ache = 3
const turns_until_unfair = 6

pub type Game {
  pub readonly body: Body,
  pub readonly hands: Hands,
  pub readonly household: Household,
  pub readonly railway: Railway = Railway.new(),
  pub readonly doorstep: Doorstep = Doorstep.new(),
  pub readonly shift: Shift = Shift {},
  pub readonly turn: Size = 0,  // This runs on from shift to shift.
  pub readonly shrimps: Size = 2,
  marks: List<Size> = [],  // Those of each finished day of this week.
  pub readonly is_turn_used: Bool = false,
  has_been_kind: Bool = false,  // In this turn.
  events: List<Event> = [],     // Those that haven't been reported yet.
  rng: Rng,
}
  // The arms go by the cabin's calendar.
  claim @body.day == @shift.now.day
  // There are marks for just the finished days of this week, and no wish changes them.
  claim @marks.size == @shift.now.day % 6
  claim every method except [end_turn, end_shift] { @marks == old @marks }
  // Nothing but the end of a shift judges a week.
  claim judgments_in(@events) == 0
  // No wish, kindness or night's sleep makes an arm forget a grievance.
  claim every method { keeps_grievances(old @body, @body) }
  // No wish makes the arms let go of a lever, or lets a train by.
  claim every method except [end_turn] {
    keeps_levers(old @hands, @hands) and @railway.passed == old @railway.passed
  }
  // Events are only added to, until they're reported.
  claim every method except [grant, end_turn, take_events] { (old @events).is_prefix_of(@events) }
  // The clock moves only at the end of a turn.
  claim every method except [end_turn, end_shift] { @shift.now == old @shift.now }
  // A sleeping arm is never left holding anything.
  claim if @body.nap is some(nap) { @hands.grip(nap.arm) == :empty }
  // It's due to wake within half an hour, on the same day, and no wish changes when.
  claim if @body.nap is some(nap) {
    nap.until.day == @shift.now.day and 0 < 5 * (nap.until.turn - @shift.now.turn) <= 30
  }
  claim every method except [end_turn, end_shift] {
    old @body.nap is none or @body.nap == old @body.nap
  }

pub fn Game.new(seed: Int) -> Game {
  Game { body: Body.new(), hands: Hands.new(), household: Household.new(), rng: random.new(seed) }
}

pub fn Game.needs(self) -> List<Chore> {
  var needs = @railway.needs(@hands)
  if @doorstep.need() is some(chore) { needs.push(chore) }
  needs + @household.needs()
}

fn Game.trouble(self) -> Trouble? { trouble_on(@shift.now.day) }

pub fn Game.standing(self) -> Standing {
  claim result.marks == @marks and result.has_true_votes(@body, @shift.now.day / 6)

  probation.reckon(@marks, @body, @shift.now.week())
}

// Each job that has been negotiated so far in this call is among the events.
spec fn has_every_haggle(events: [Event]) -> Bool {
  every trading.negotiate returned settled { events.has(:haggled(settled)) }
}

pub fn Game.grant(edit self, wish: Wish) -> List<Event> {
  // Every job that's put to the arms is reported, and so is every call for a relief.
  claim has_every_haggle(result)
  claim every Game.relieve(relieved) returned _ { relieved.events.is_prefix_of(result) }

  // A relief never moves any lever but the one that was named.
  claim if wish is :relieve(:of(named) | :named_on(_, named), _) {
    moves_only(old @hands, @hands, named)
  }

  // One that names just the holder moves no lever but that arm's.
  claim if wish is :relieve(:named(arm), _) { moves_only_that_of(old @hands, @hands, arm) }

  // If the arm that was named hasn't that lever, nothing is moved, no arm works and no time passes.
  claim if wish is :relieve(:named_on(arm, named), _) and (old @hands).lever_of(arm) != named {
    @hands == old @hands and gives_jobs(old @body, @body, []) and @is_turn_used == old @is_turn_used
  }

  // No arm drops off unless it's sent.
  claim if @body.nap is some(nap) and old @body.nap is none { wish == :nap(nap.arm) }

  match wish {
    :job(job) => @attempt(job)
    :set_road(call) => @set_road(call)
    :answer_door(call) => match @doorstep.need() {
      some(chore) => @attempt(Job { chore, call })
      none => @events.push(:hitch(:no_visitor))
    }
    :be_kind(kindness, arm) => @be_kind(kindness, arm)
    :relieve(holder, call) => @relieve(holder, call)
    :nap(arm) => @send_for_nap(arm)
    :wait => {
      @is_turn_used = true
      @events.push(:idled)
    }
  }

  @mark_busy()
  @take_events()
}

fn Game.take_events(edit self) -> List<Event> {
  claim result == old @events

  for event in @events { @shift.record(event) }
  replace(edit @events, [])
}

// Each arm that has worked for this wish is done for the turn.
fn Game.mark_busy(edit self, apart_from: Arm? = none) {
  claim @events == old @events

  for event in @events {
    if event is :done(arm, _) | :botched(arm, _) | :handed_over(_, _, arm) and arm != apart_from {
      @body.temper(arm).is_busy = true
    }
  }
}

// Ends a line of wishes. Time passes only if one of them came to something.
pub fn Game.end_turn(edit self) -> List<Event> {
  // Time doesn't make the arms let go of a lever, until a train has gone by.
  claim every lever: Lever {
    if (old @hands).is_pulled(lever) {
      @hands.is_pulled(lever) or @railway.passed > old @railway.passed
    }
  }

  // No train goes by unless its levers are held, and it has its token.
  claim if @railway.passed != old @railway.passed {
    old @railway.train is some(gone) and gone.has_clear_road(old @hands)
  }

  // A week is judged once, as it ends, and no week is skipped.
  claim @shift.now.day - (old @shift).now.day is 0 | 1
  claim judgments_in(result) == @shift.now.day / 6 - (old @shift).now.day / 6
  claim every Game.end_shift returned ended {
    every event in ended { result.has(event) }
  }

  // Until then, the week keeps its marks.
  claim if judgments_in(result) == 0 { (old @marks).is_prefix_of(@marks) }
  claim before Game.end_shift(weary) { weary.marks == old @marks }

  // The trains and the visitors go by today's trouble.
  spec today = (old @shift).now.day % 6
  claim before Railway.move_train(trouble: trouble) { (trouble == :fog) == (today == 3) }
  claim before Doorstep.admit(trouble: trouble) { (trouble == :market) == (today == 2) }

  // A nap ends just when its time is up or the shift ends, and leaves the arm with no tiredness.
  claim match old @body.nap {
    some(nap) if @shift.now == nap.until or @shift.now.day > nap.until.day =>
      @body.nap is none and @body.tempers[Int(nap.arm)].tiredness == 0
    else => @body.nap == old @body.nap
  }

  // With no wish that came to something, nothing changes.
  claim not @is_turn_used
  claim if not old @is_turn_used { identical(self, old self) }

  if not @is_turn_used { return [] }
  @is_turn_used = false
  @has_been_kind = false
  @turn += 1
  @shift.now.turn += 1
  if @body.nap?.until == @shift.now and @body.wake() is some(arm) { @events.push(:woke(arm)) }

  is_rest_due = @turn % turns_between_rests == 0 and not @household.is_thirsty()
  for edit temper in @body.tempers {
    if is_rest_due { temper.rest(1) }
    temper.is_busy = false
  }

  @railway.move_train(@turn, @trouble(), edit @hands, edit @rng, edit @events)
  @strain_on_levers()
  @doorstep.tick(@turn, edit @events)
  @household.tick(edit @events)
  @bring_new_needs()

  var happened = @take_events()
  is_clear = @railway.train is none and @doorstep.visit is none
  if @shift.is_past_noon() and is_clear and not @shift.is_royal_train_due() {
    happened.append(@end_shift())
  }

  if @trouble() is some(trouble) and @shift.is_time_for_scene() {
    happened.push(:story_went_on(trouble, @shift.now))
  }

  happened
}

spec fn judgments_in(events: [Event]) -> Int { events.count(event => event is :week_ended(_)) }

fn Game.end_shift(edit self) -> List<Event> {
  // Saturday's shift doesn't end until the Royal Train has come and gone.
  proved require @railway.train is none
  proved require @shift.now.day % 6 != 5 or @shift.was_royal_train_offered

  // The shift's marks count once, in their own week.
  spec today = (old @shift).now.day
  spec earned = old @marks + [(old @shift).marks()]
  claim @shift.now.day == today + 1 and @marks == if today % 6 == 5 { [] } else { earned }

  // Saturday alone brings a judgment, on those marks and the arms' true grievances.
  claim judgments_in(result) == if today % 6 == 5 { 1 } else { 0 }
  claim every event in result {
    if event is :week_ended(judged) {
      judged.marks == earned and judged.has_true_votes(old @body, today / 6)
    }
  }

  // Every arm begins the next shift awake, with no tiredness.
  claim @body.nap is none and every temper in @body.tempers { temper.tiredness == 0 }

  var standing = @standing()
  standing.marks.push(@shift.marks())
  var happened = List<Event>()
  if @body.wake() is some(arm) { happened.push(:woke(arm)) }
  happened.push(:shift_ended(@shift, @body, standing.total_marks()))
  if @shift.now.is_last_day_of_week() {
    happened.push(:week_ended(standing))
    @marks.clear()
  } else {
    @marks = standing.marks
  }

  @shift = @shift.next()
  @body.sleep()
  happened.push(:day_began(@shift.now))
  happened
}

fn Game.strain_on_levers(edit self) {
  // An arm remembers its sixth turn on a lever, which makes half an hour.
  claim every arm: Arm {
    if @hands.lever_of(arm) is some(lever) and (old @body).tempers[Int(arm)].turns_on_lever == 5 {
      @remembers([(arm, :left_holding(lever))])
    }
  }

  // Only an arm on a lever tires.
  claim every arm: Arm {
    if @hands.lever_of(arm) is none {
      @body.tempers[Int(arm)].tiredness == (old @body).tempers[Int(arm)].tiredness
    }
  }

  for arm in Arm.all {
    edit temper = @body.temper(arm)
    lever = @hands.lever_of(arm) else {
      temper.turns_on_lever = 0
      continue
    }

    temper.turns_on_lever += 1
    turns = temper.turns_on_lever
    if turns >= turns_until_ache { temper.tire(1) }
    if turns == turns_until_ache { @events.push(:ached(arm, lever)) }
    if turns == turns_until_unfair { @aggrieve(arm, :left_holding(lever)) }
  }
}

fn Game.bring_new_needs(edit self) {
  // A train is the Royal Train just when it's Saturday's first at 11:00 or later.
  claim if (old @railway).train is none and @railway.train is some(train) {
    (train.service == :royal)
      == (@shift.now.day % 6 == 5 and @shift.now.turn >= 24 and not @shift.was_royal_train_offered)
  }

  is_royal = @shift.is_royal_train_due()
  if is_royal or not @shift.is_past_noon() {
    @railway.offer_train(@turn, is_royal, edit @rng, edit @events)
  }

  if @shift.is_past_noon() { return }
  if @doorstep.admit(@turn, @trouble(), edit @rng) is some(visitor) {
    @events.push(:visitor_arrived(visitor))
    if visitor.is_muddy { @household.wet_floor() }
  }
}
