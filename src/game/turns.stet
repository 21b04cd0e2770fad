// What five minutes bring: rest, aches, trains, visitors and housework.
part of game

const turns_between_rests = 4
const turns_until_ache = 3
const turns_until_unfair = 6

// Ends a line of wishes. Time passes only if one of them came to something.
pub fn Game.end_turn(edit self) -> List<Event> {
  // Time doesn't make the arms let go of a lever, until a train has gone by.
  claim every lever: Lever {
    if (old @hands).is_pulled(lever) {
      @hands.is_pulled(lever) or @railway.passed > old @railway.passed
    }
  }

  // No train goes by unless its levers are held, and it has its token.
  claim if @railway.passed != old @railway.passed {
    old @railway.train is some(gone) and gone.has_clear_road(old @hands)
  }

  // A week is judged once, as it ends, and no week is skipped.
  claim @shift.now.day - (old @shift).now.day is 0 | 1
  claim judgments_in(result) == weeks_before(@shift.now.day) - weeks_before((old @shift).now.day)
  claim every Game.end_shift returned ended {
    every event in ended { result.has(event) }
  }

  // Until then, the week keeps its marks.
  claim if judgments_in(result) == 0 { (old @marks).is_prefix_of(@marks) }
  claim before Game.end_shift(weary) { weary.marks == old @marks }

  // The trains and the visitors go by today's trouble.
  spec today = weekday_of((old @shift).now.day)
  claim before Railway.move_train(trouble: trouble) { (trouble == :fog) == (today == :thursday) }
  claim before Doorstep.admit(trouble: trouble) { (trouble == :market) == (today == :wednesday) }

  // A nap ends just when its time is up or the shift ends, and leaves the arm with no tiredness.
  claim match old @body.nap {
    some(nap) if @shift.now == nap.until or @shift.now.day > nap.until.day =>
      @body.nap is none and @body.tempers[Int(nap.arm)].tiredness == 0
    else => @body.nap == old @body.nap
  }

  // With no wish that came to something, nothing changes.
  claim not @is_turn_used
  claim if not old @is_turn_used { identical(self, old self) }

  if not @is_turn_used { return [] }
  @is_turn_used = false
  @has_been_kind = false
  @turns_played += 1
  @shift.now.turn += 1
  if @body.nap?.until == @shift.now and @body.wake() is some(arm) { @events.push(:woke(arm)) }

  is_rest_due = @turns_played % turns_between_rests == 0 and not @household.is_thirsty()
  for edit temper in @body.tempers {
    if is_rest_due { temper.rest(1) }
    temper.is_busy = false
  }

  @railway.move_train(@turns_played, @trouble(), edit @hands, edit @rng, edit @events)
  @strain_on_levers()
  @doorstep.tick(@turns_played, edit @events)
  @household.tick(edit @events)
  @bring_new_needs()

  // Taking the events completes the shift's record, so what follows is added to `happened`.
  var happened = @take_events()
  is_clear = @railway.train is none and @doorstep.visit is none
  if @shift.is_past_noon() and is_clear and not @shift.is_royal_train_due() {
    happened.append(@end_shift())
  }

  if @trouble() is some(trouble) and @shift.is_time_for_scene() {
    happened.push(:story_went_on(trouble, @shift.now))
  }

  happened
}

fn Game.trouble(self) -> Trouble? { trouble_on(@shift.now.day) }

fn Game.strain_on_levers(edit self) {
  // An arm remembers the turn that makes half an hour on a lever.
  claim every arm: Arm {
    turns_held = (old @body).tempers[Int(arm)].turns_on_lever + 1
    if @hands.lever_of(arm) is some(lever) and minutes_in(turns_held) == 30 {
      @remembers([(arm, :left_holding(lever))])
    }
  }

  // Only an arm on a lever tires.
  claim every arm: Arm {
    if @hands.lever_of(arm) is none {
      @body.tempers[Int(arm)].tiredness == (old @body).tempers[Int(arm)].tiredness
    }
  }

  for arm in Arm.all {
    edit temper = @body.temper(arm)
    lever = @hands.lever_of(arm) else {
      temper.turns_on_lever = 0
      continue
    }

    temper.turns_on_lever += 1
    turns = temper.turns_on_lever
    if turns >= turns_until_ache { temper.tire(1) }
    if turns == turns_until_ache { @events.push(:ached(arm, lever)) }
    if turns == turns_until_unfair { @aggrieve(arm, :left_holding(lever)) }
  }
}

fn Game.bring_new_needs(edit self) {
  // A train is the Royal Train just when it's Saturday's first at 11:00 or later.
  claim if (old @railway).train is none and @railway.train is some(train) {
    is_time = weekday_of(@shift.now.day) == :saturday and is_at_or_after(@shift.now, hour: 11)
    (train.service == :royal) == (is_time and not @shift.was_royal_train_offered)
  }

  is_royal = @shift.is_royal_train_due()
  if is_royal or not @shift.is_past_noon() {
    @railway.offer_train(@turns_played, is_royal, edit @rng, edit @events)
  }

  if @shift.is_past_noon() { return }
  if @doorstep.admit(@turns_played, @trouble(), edit @rng) is some(visitor) {
    @events.push(:visitor_arrived(visitor))
    if visitor.is_muddy { @household.wet_floor() }
  }
}
