import ../helpers { give_grievances }
import ../memory
import ../probation { Ending }
import ../reports

test "a shift ends after noon with its record, and the arms are rested for the next" {
  var game = Game.new(1), happened = game.play("make tea")
  while game.shift.now.day == 0 { happened.append(game.play("wait")) }

  [:shift_ended(shift, body, marks), :day_began(When { day: 1, turn: 0 }), _] =
    happened.last_items(3) else panic("the record is the last thing before the morning")
  expect shift.now.turn >= 36 and body.temper(:beryl).jobs == 2
  expect shift.diverted_trains == happened.count(event => event is :train_diverted(_))
  expect shift.lost_visitors == happened.count(event => event is :visitor_gave_up(_))
  expect shift.verdict() == :disgraceful and marks == 0
  expect game.shift.now.clock() == "09:00" and game.body.temper(:beryl).jobs == 0
}

test "nobody goes home while a train is on the line" {
  var game = with_express_accepted()
  _ = game.play("close the gates")
  game.wait(60)
  expect game.shift.now.day == 0 and game.hands.is_pulled(:gates)
}

test "forgiven grievances cost a vote for their own week, and an open one until it's settled" {
  var game = Game.new(1)
  give_grievances(edit game.body, :clive, forgiven: 2)
  give_grievances(edit game.body, :dot, forgiven: 2)
  _ = game.wait_for_day(5)
  give_grievances(edit game.body, :dot, forgiven: 1, when: game.shift.now)
  give_grievances(edit game.body, :gus, open: 1, when: game.shift.now)

  [:week_ended(standing)] = game.wait_for_day(6).filter(event => event is :week_ended(_))
    else panic("the week is judged once")
  expect Arm.all.filter(arm => standing.objection(arm) is not none) == [:dot, :gus]

  week = printed((edit page) => reports.week(edit page, game))
  expect week.contains("You have 0 marks") and week.contains("Gus would vote against you")
  expect week.contains("Clive would vote for you Dot would vote for you")
  expect printed((edit page) => reports.grievances(edit page, game.body)).count("On ") == 6
}

test "the Royal Train on time makes the difference between 14 marks and 16" {
  (turns_late, marks, votes, ending) = each(
    (0, 16, 6, Ending.confirmed),
    (0, 16, 5, Ending.respected),
    (1, 14, 6, Ending.liked),
    (1, 14, 5, Ending.neither),
  )
  var game = with_train_offered(5, 35)
  game.marks = [3, 2, 2, 3, 2]
  if turns_late == 0 { game.shift.late_trains = 1 }  // Either way, Saturday is SATISFACTORY.

  _ = game.play("answer the bell")
  game.wait(1 + turns_late)
  expect game.play("set the road").has(:train_in_sight(:royal))
  expect game.hands.is_pulled(:points) and game.needs().has(:token)
  expect game.play("Fenella must hold out the token").has(:done(:fenella, :token))

  for arm in Arm.all { game.body.temper(arm).memory = memory.Memory.new() }
  for arm in Arm.all[votes..] {
    give_grievances(edit game.body, arm, open: 1, when: game.shift.now)
  }

  [:train_passed(:royal, late), :shift_ended(shift, _, total), :week_ended(standing), _] =
    game.play("wait").last_items(4) else panic("the Royal Train is the week's last")
  expect late == turns_late and shift.verdict() == :satisfactory
  expect total == marks and standing.total_marks() == marks and standing.ending() == ending
  expect game.standing().marks == []
}
