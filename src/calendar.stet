// The calendar and the clock, in the words that the claims use. The game has its own arithmetic in
// shifts.stet, and the two are kept apart so that one slip can't change both.
import ./shifts { When }

pub type Weekday = monday | tuesday | wednesday | thursday | friday | saturday

// Days count from 0 for the first Monday, and a week has no Sunday.
pub spec fn days_since_monday(day: Int) -> Int { day % 6 }

pub spec fn weeks_before(day: Int) -> Int { day / 6 }

pub spec fn weekday_of(day: Int) -> Weekday {
  match days_since_monday(day) {
    1 => :tuesday
    2 => :wednesday
    3 => :thursday
    4 => :friday
    5 => :saturday
    else => :monday
  }
}

pub spec fn minutes_in(turns: Int) -> Int { 5 * turns }

// Both times are in the same shift.
pub spec fn minutes_between(start: When, end: When) -> Int { minutes_in(end.turn - start.turn) }

// A shift begins at 09:00.
pub spec fn is_at_or_after(now: When, hour: Int) -> Bool {
  9 * 60 + minutes_in(now.turn) >= hour * 60
}
