// The end of each shift, and the marks and votes by which a week is judged.
part of game

pub fn Game.standing(self) -> Standing {
  claim result.marks == @marks and result.has_true_votes(@body, weeks_before(@shift.now.day))

  probation.reckon(@marks, @body, @shift.now.week())
}

spec fn judgments_in(events: [Event]) -> Int { events.count(event => event is :week_ended(_)) }

// This returns its events, where the other methods push theirs to @events. Those are taken into the
// record of the shift under way, which has to be complete before this marks it. It also means that
// no week's judgment is ever in @events, which is how Game's claims show that no wish brings one.
fn Game.end_shift(edit self) -> List<Event> {
  // Saturday's shift doesn't end until the Royal Train has come and gone.
  proved require @railway.train is none
  proved require weekday_of(@shift.now.day) != :saturday or @shift.was_royal_train_offered

  // The shift's marks count once, in their own week.
  spec today = (old @shift).now.day
  spec is_saturday = weekday_of(today) == :saturday
  spec earned = old @marks + [(old @shift).marks()]
  claim @shift.now.day == today + 1 and @marks == if is_saturday { [] } else { earned }

  // Saturday alone brings a judgment, on those marks and the arms' true grievances.
  claim judgments_in(result) == if is_saturday { 1 } else { 0 }
  claim every event in result {
    if event is :week_ended(judged) {
      judged.marks == earned and judged.has_true_votes(old @body, weeks_before(today))
    }
  }

  // Every arm begins the next shift awake, with no tiredness.
  claim @body.nap is none and every temper in @body.tempers { temper.tiredness == 0 }

  var standing = @standing()
  standing.marks.push(@shift.marks())
  var happened = List<Event>()
  if @body.wake() is some(arm) { happened.push(:woke(arm)) }
  happened.push(:shift_ended(@shift, @body, standing.total_marks()))
  if @shift.now.is_last_day_of_week() {
    happened.push(:week_ended(standing))
    @marks.clear()
  } else {
    @marks = standing.marks
  }

  @shift = @shift.next()
  @body.pass_night()
  happened.push(:day_began(@shift.now))
  happened
}
