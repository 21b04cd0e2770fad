// The cabin's clock, and the record of each morning's work.
import ./events { Event }
import ./troubles { trouble_on }

pub const minutes_per_turn = 5
const turns_per_shift = 36
const turns_between_scenes = 6
const royal_train_from = 24  // 11:00
const royal_train_marks = 2
pub const weekdays: [Str; _] = ["Monday", "Tuesday", "Wednesday", "Thursday", "Friday", "Saturday"]

// Weeks and days count from 0.
pub fn week_of(day: Size) -> Int { day / weekdays.size }

// A time by the cabin's clock. Both count from 0, and `turn` starts again each morning.
pub data When { day: Size = 0, turn: Size = 0 }

pub fn When.week(self) -> Int { week_of(@day) }

pub fn When.weekday(self) -> Text {
  name = weekdays[@day % weekdays.size]
  if @day < weekdays.size { name } else { "{name} of week {@week() + 1}" }
}

pub fn When.is_last_day_of_week(self) -> Bool { @day % weekdays.size == weekdays.size - 1 }

pub fn When.clock(self) -> Text {
  minutes = 9 * 60 + @turn * minutes_per_turn
  "{(minutes / 60 % 24).zero_pad(2)}:{(minutes % 60).zero_pad(2)}"
}

pub fn When.is_an_hour_after(self, then: When) -> Bool {
  @day > then.day or @turn - then.turn >= 60 / minutes_per_turn
}

pub data Shift {
  now: When = When {},
  punctual_trains: Size = 0,
  late_trains: Size = 0,
  diverted_trains: Size = 0,
  pleased_visitors: Size = 0,
  lost_visitors: Size = 0,
  was_royal_train_offered: Bool = false,
  was_royal_train_on_time: Bool = false,
}

// Nothing new but the Royal Train arrives after noon. The shift goes on until the line and the step
// are clear.
pub fn Shift.is_past_noon(self) -> Bool { @now.turn >= turns_per_shift }

// A day's story has a scene each half hour until noon.
pub fn Shift.is_time_for_scene(self) -> Bool {
  @now.turn % turns_between_scenes == 0 and not @is_past_noon()
}

pub fn Shift.is_royal_train_due(self) -> Bool {
  trouble_on(@now.day) == :royal_train
    and @now.turn >= royal_train_from
    and not @was_royal_train_offered
}

pub fn Shift.record(edit self, event: Event) {
  if event is :train_offered(:royal) { @was_royal_train_offered = true }
  if event is :train_passed(:royal, 0) { @was_royal_train_on_time = true }
  match event {
    :train_passed(_, 0) => @punctual_trains += 1
    :train_passed(_, _) => @late_trains += 1
    :train_diverted(_) => @diverted_trains += 1
    :visitor_pleased(_) => @pleased_visitors += 1
    :visitor_gave_up(_) => @lost_visitors += 1
    else => {}
  }
}

pub fn Shift.next(self) -> Shift { Shift { now: When { day: @now.day + 1 } } }

pub table Verdict | marks: Size | telegram: Str {
  exemplary       | 3           | "EXEMPLARY STOP DO NOT KNOW HOW ONE MAN MANAGES IT"
  satisfactory    | 2           | "SATISFACTORY STOP YOU CLEARLY HAVE THINGS WELL IN HAND"
  complaints      | 1           | "COMPLAINTS RECEIVED STOP KINDLY PULL YOURSELF TOGETHER"
  disgraceful     | 0           | "DISGRACEFUL STOP DOES YOUR LEFT HAND KNOW WHAT YOUR RIGHT IS DOING"
}

// District Office's opinion. A late train counts as half a failure.
pub fn Shift.verdict(self) -> Verdict {
  half_failures = @late_trains + 2 * (@diverted_trains + @lost_visitors)
  match half_failures {
    0 => :exemplary
    1..=2 => :satisfactory
    3..=6 => :complaints
    else => :disgraceful
  }
}

pub fn Shift.royal_marks(self) -> Size {
  if @was_royal_train_on_time { royal_train_marks } else { 0 }
}

pub fn Shift.marks(self) -> Size {
  claim result - (if @was_royal_train_on_time { 2 } else { 0 }) == match @verdict() {
    :exemplary => 3
    :satisfactory => 2
    :complaints => 1
    :disgraceful => 0
  }

  @verdict().marks + @royal_marks()
}

expect When { turn: 13 }.clock() == "10:05" and When { turn: 181 }.clock() == "00:05"
expect When { day: 5 }.weekday() == "Saturday" and When { day: 6 }.weekday() == "Monday of week 2"
