// The cabin as a whole. For each line, `grant` takes its wishes one by one, and `end_turn` then
// lets time pass. Each returns the events that came of it.
//
// This file has the state, the rules that always hold of it, and `grant`. The parts in game/ have
// each kind of wish, then the turn, and then the shift and the week.
import random { Rng }
import ./amends { Kindness, is_ready_to_forgive }
import ./arms { Arm, reaches, skill }
import ./bidding { Auction, Call, Job }
import ./body { Body, Nap, Promise, gives_jobs, keeps_grievances }
import ./cabin { Chore, Lever }
import ./calendar {
  days_since_monday, is_at_or_after, minutes_between, minutes_in, weekday_of, weeks_before,
}
import ./events { Event, Hitch, Situation }
import ./fairness
import ./hands { Hands, has_same_levers, keeps_levers, moves_only, moves_only_that_of }
import ./household { Household }
import ./memory { Grievance, Wrong }
import ./probation { Standing }
import ./railway { Railway }
import ./relay
import ./shifts { Shift, When }
import ./trading
import ./troubles { Trouble, trouble_on }
import ./visitors { Doorstep }
import ./wishes { Holder, Wish }

part game/jobs, game/reliefs, game/naps, game/grievances, game/turns, game/weeks

pub type Game {
  pub readonly body: Body,
  pub readonly hands: Hands,
  pub readonly household: Household,
  pub readonly railway: Railway = Railway.new(),
  pub readonly doorstep: Doorstep = Doorstep.new(),
  pub readonly shift: Shift = Shift {},
  pub readonly turns_played: Size = 0,  // In all the shifts so far.
  pub readonly shrimps: Size = 2,
  marks: List<Size> = [],  // Those of each finished day of this week.
  pub readonly is_turn_used: Bool = false,
  has_been_kind: Bool = false,  // In this turn.
  events: List<Event> = [],     // Those that haven't been reported yet.
  rng: Rng,
}
  // The arms go by the cabin's calendar.
  claim @body.day == @shift.now.day
  // There are marks for just the finished days of this week, and no wish changes them.
  claim @marks.size == days_since_monday(@shift.now.day)
  claim every method except [end_turn, end_shift] { @marks == old @marks }
  // Nothing but the end of a shift judges a week.
  claim judgments_in(@events) == 0
  // No wish, kindness or night's sleep makes an arm forget a grievance.
  claim every method { keeps_grievances(old @body, @body) }
  // No wish makes the arms let go of a lever, or lets a train by.
  claim every method except [end_turn] {
    keeps_levers(old @hands, @hands) and @railway.passed == old @railway.passed
  }
  // Events are only added to, until they're reported.
  claim every method except [grant, end_turn, take_events] { (old @events).is_prefix_of(@events) }
  // The clock moves only at the end of a turn.
  claim every method except [end_turn, end_shift] { @shift.now == old @shift.now }
  // A sleeping arm is never left holding anything.
  claim if @body.nap is some(nap) { @hands.grip(nap.arm) == :empty }
  // It's due to wake within half an hour, on the same day, and no wish changes when.
  claim if @body.nap is some(nap) {
    nap.until.day == @shift.now.day and 0 < minutes_between(@shift.now, nap.until) <= 30
  }
  claim every method except [end_turn, end_shift] {
    old @body.nap is none or @body.nap == old @body.nap
  }

pub fn Game.new(seed: Int) -> Game {
  Game { body: Body.new(), hands: Hands.new(), household: Household.new(), rng: random.new(seed) }
}

pub fn Game.needs(self) -> List<Chore> {
  var needs = @railway.needs(@hands)
  if @doorstep.need() is some(chore) { needs.push(chore) }
  needs + @household.needs()
}

pub fn Game.situation(self) -> Situation {
  Situation { body: @body, hands: @hands, is_thirsty: @household.is_thirsty() }
}

// Each job that has been negotiated so far in this call is among the events.
spec fn has_every_haggle(events: [Event]) -> Bool {
  every trading.negotiate returned settled { events.has(:haggled(settled)) }
}

pub fn Game.grant(edit self, wish: Wish) -> List<Event> {
  // Every job that's put to the arms is reported, and so is every call for a relief.
  claim has_every_haggle(result)
  claim every Game.relieve(relieved) returned _ { relieved.events.is_prefix_of(result) }

  // A relief never moves any lever but the one that was named.
  claim if wish is :relieve(:of(named) | :named_on(_, named), _) {
    moves_only(old @hands, @hands, named)
  }

  // One that names just the holder moves no lever but that arm's.
  claim if wish is :relieve(:named(arm), _) { moves_only_that_of(old @hands, @hands, arm) }

  // If the arm that was named hasn't that lever, nothing is moved, no arm works and no time passes.
  claim if wish is :relieve(:named_on(arm, named), _) and (old @hands).lever_of(arm) != named {
    @hands == old @hands and gives_jobs(old @body, @body, []) and @is_turn_used == old @is_turn_used
  }

  // No arm drops off unless it's sent.
  claim if @body.nap is some(nap) and old @body.nap is none { wish == :nap(nap.arm) }

  match wish {
    :job(job) => @attempt(job)
    :set_road(call) => @set_road(call)
    :answer_door(call) => match @doorstep.need() {
      some(chore) => @attempt(Job { chore, call })
      none => @events.push(:hitch(:no_visitor))
    }
    :be_kind(kindness, arm) => @be_kind(kindness, arm)
    :relieve(holder, call) => @relieve(holder, call)
    :nap(arm) => @send_for_nap(arm)
    :wait => {
      @is_turn_used = true
      @events.push(:idled)
    }
  }

  @mark_busy()
  @take_events()
}

// Enters the events in the shift's record, and hands them over to be reported.
fn Game.take_events(edit self) -> List<Event> {
  claim result == old @events

  for event in @events { @shift.record(event) }
  replace(edit @events, [])
}

// Each arm that has worked for this wish is done for the turn.
fn Game.mark_busy(edit self, apart_from: Arm? = none) {
  claim @events == old @events

  for event in @events {
    if event is :done(arm, _) | :botched(arm, _) | :handed_over(_, _, arm) and arm != apart_from {
      @body.temper(arm).is_busy = true
    }
  }
}
