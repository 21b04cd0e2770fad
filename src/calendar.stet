// The cabin's clock.

pub const minutes_per_turn = 5

pub fn time_of_day(turn: Size) -> Text {
  minutes = 9 * 60 + turn * minutes_per_turn
  "{(minutes / 60 % 24).zero_pad(2)}:{(minutes % 60).zero_pad(2)}"
}

expect time_of_day(0) == "09:00" and time_of_day(13) == "10:05" and time_of_day(181) == "00:05"
