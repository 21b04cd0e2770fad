// The helpers that all the game's tests share, and the tests of what cuts across its parts: a
// general strike, and each day's trouble. Each part in game/ has its own tests beside it.
import ./helpers { give_grievances, unwrapped }
import ./page { Page }
import ./railway { Service }
import ./reports
import ./wishes

// ## Helpers

// Plays one line of wishes, and returns all that happened.
fn Game.play(edit self, line: Str) -> List<Event> {
  var happened = List<Event>()
  for request in wishes.parse(line) catch e { panic("can't parse {line}: {e}") } {
    if request is :wish(wish) { happened.append(@grant(wish)) }
  }

  happened + @end_turn()
}

fn Game.wait(edit self, turns: Int) {
  for _ in 0..turns { _ = @play("wait") }
}

// Waits for a day's first prompt, and returns all that happened. Idling wrongs no arm.
fn Game.wait_for_day(edit self, day: Int) -> List<Event> {
  var happened = List<Event>()
  while @shift.now.day < day { happened.append(@play("wait")) }
  happened
}

// Plays a line and then waits for the train to go by. Returns each event with the time after it.
fn Game.see_train_through(edit self, line: Str) -> List<(Text, Event)> {
  var seen = List<(Text, Event)>(), next: Text = line
  while @railway.train is not none {
    for event in @play(replace(edit next, "wait")) { seen.push((@shift.now.clock(), event)) }
  }

  seen
}

fn printed(report: fn(edit Page)) -> Text {
  var page = Page.new()
  report(edit page)
  unwrapped(page.lines)
}

// A game that's as new, except that it begins on this day.
fn starting_on(day: Size) -> Game {
  var game = Game.new(1)
  game.shift.now.day = day
  game.body.day = day
  game.marks = List.filled(day % 6, 0)
  game
}

// It's 09:10, and the express, which was offered at 09:05, has been accepted. It's two turns from
// sight.
fn with_express_accepted(day: Size = 0) -> Game {
  var game = starting_on(day)
  expect game.play("wait").has(:train_offered(:express))
  expect game.play("answer the bell").has(:done(:clive, :bell))
  game
}

// A game whose first train is offered at the prompt after this many turns of the day.
fn with_train_offered(day: Size, turn: Size) -> Game {
  var game = starting_on(day)
  game.shift.now.turn = turn - 1
  game.wait(1)
  game
}

// Beryl has passed the coal to Eustace, and owes him the kettle.
fn with_beryl_in_debt() -> Game {
  var game = Game.new(1)
  game.wait(1)
  expect game.play("stoke the stove").has(:done(:eustace, :stoke))
  expect game.body.temper(:beryl).promise == Promise { chore: :fill, to: :eustace }
  game
}

// ## A general strike

// The train has been accepted, the jar is empty, and every arm is worn out and on strike.
fn with_general_strike(service: Service, day: Size) -> Game {
  var game = starting_on(day)
  while game.railway.train?.service != service {
    game.shift.now.turn = if service == :royal { 24 } else { 0 }  // So the day doesn't end.
    game.wait(1)
  }

  expect game.play("answer the bell").has(:done(:clive, :bell))

  game.shrimps = 0
  for arm in Arm.all {
    game.body.temper(arm).tire(12)
    for _ in 0..20 {
      game.aggrieve(arm, :overworked(:mop, Arm.all[(Int(arm) + 1) % 8]))
    }
  }

  game
}

test "apologies and orders get any train through the worst of strikes, on any day" {
  service = each(Service.all)
  var game = with_general_strike(service, if service == :royal { 5 } else { each(0..6) })
  _ = game.play(Arm.all.map(arm => "{arm.name} must close the gates").join(", "))
  expect not game.hands.is_pulled(:gates)

  apologies = Arm.all.map(arm => "sorry {arm.name}").join(", ")
  for _ in 0..400 {
    if game.railway.passed > 0 { break }
    var line = "{apologies}, wait"
    if game.body.sulkers().is_empty() and game.railway.needs(game.hands).first() is some(chore) {
      free = Arm.all.filter(arm => reaches(arm, chore.place) and game.hands.lever_of(arm) is none)
      line.add(", {free[0].name} must {chore.wish}")
    }

    _ = game.play(line)
  }

  expect game.railway.passed == 1
}

// ## Tuesday's frost

test "Tuesday's frost adds 2 to the tiredness from a lever, and to nothing else" {
  day = each(0..12)
  frost = if day is 1 | 7 { 2 } else { 0 }
  var game = with_express_accepted(day)
  expect game.play("close the gates").has(:done(:gus, :gates))
  expect game.play("relieve Gus").has(:handed_over(:gates, :gus, :hilda))
  expect game.body.temper(:gus).tiredness == 2 + frost
  expect game.body.temper(:hilda).tiredness == 3 + frost

  game.body.temper(:admiral).tire(9)
  expect game.play("Admiral must pull the signal").has(:done(:admiral, :signal))
  expect game.body.temper(:admiral).tiredness == if frost > 0 { 12 } else { 11 }

  game.body.work(:eustace, :feed)
  expect game.body.temper(:eustace).tiredness == 2
}

// ## Wednesday's market

fn Game.wait_for_visitor(edit self) {
  while @doorstep.visit is none { @wait(1) }
}

test "the next visitor comes after 10 minutes on Wednesday, and after 20 on other days" {
  day = each(0..12)
  var game = starting_on(day)
  game.shift.now.turn = 6
  game.wait_for_visitor()
  expect game.shift.now.clock() == "10:00" and game.doorstep.visit?.visitor == :inspector
  expect game.play("answer the door").has(:visitor_pleased(:inspector))

  game.wait_for_visitor()
  expect game.shift.now.clock() == if day is 2 | 8 { "10:10" } else { "10:20" }
}

test "the wait for a morning's first visitor goes by that day's rule, and not the last's" {
  (day, first_knock) = each((1, "09:10"), (2, "09:20"))
  var game = starting_on(day)
  game.wait_for_visitor()
  game.railway = Railway.new()
  game.shift.now.turn = 36

  // The shift ends as the visitor gives up.
  expect game.wait_for_day(day + 1).has(:visitor_gave_up(:inspector))
  game.wait_for_visitor()
  expect game.shift.now.clock() == first_knock
}

// ## Thursday's fog

test "a train takes 20 minutes longer in Thursday's fog, and isn't late for that" {
  day = each(0..12)
  is_foggy = day is 3 | 9
  is_set_early = each(true, false)
  var game = with_express_accepted(day)
  if not is_set_early { game.wait(1) }

  seen = game.see_train_through("set the road")
  expect seen.has(("09:20", :train_in_sight(:express)))
  expect seen.has((if is_foggy { "09:45" } else { "09:25" }, :train_passed(:express, 0)))

  // Half an hour on a lever is unfair, even in fog.
  wronged = seen.filter(each => each.1 is :wronged(_, _)).map(each => each.0)
  expect wronged == if is_foggy and is_set_early { ["09:40", "09:40"] } else { [] }
  expect game.body.sulkers() == if wronged.is_empty() { [] } else { [:admiral, :gus] }
}

test "a train that's kept waiting in fog is late by just as long as it waited" {
  var game = with_express_accepted(day: 3)
  game.wait(3)
  expect game.see_train_through("set the road").has(("09:55", :train_passed(:express, 2)))
}

// ## Friday's branch meeting

// What the head is shown of the bids to stoke the stove, with Gus ordered to it.
fn Game.bids_on_coal(self) -> Text {
  job = Job { chore: :stoke, call: Call { arm: :gus, tone: :ordered } }
  printed((edit page) => reports.bids(edit page, bidding.auction(@body, @hands, job)))
}

test "this week's forgiven grievances are old scores on Friday, up to 3, and on no other day" {
  var game = Game.new(1)
  give_grievances(edit game.body, :eustace, forgiven: 1, open: 1)
  give_grievances(edit game.body, :gus, forgiven: 4)
  for day in 0..12 {
    _ = game.wait_for_day(day)
    game.body.temper(:gus).tire(12)
    bids = game.bids_on_coal()
    expect bids.contains("old scores") == (day == 4)
    if day != 4 { continue }

    expect bids.contains("Eustace is unwilling at 0: zeal 3, grudges -2, old scores -1")
    expect bids.contains(
      "Gus is willing at 1: zeal 2, dislikes it -2, tired -6, old scores -3, named by you +10"
    )
  }
}

test "last week's grievance is no old score, even if it's forgiven this week" {
  var game = starting_on(5)
  give_grievances(edit game.body, :gus, open: 1, when: game.shift.now)
  _ = game.wait_for_day(10)
  expect game.play("sorry, Gus")[0] is :reacted(:gus, :forgave(_))
  expect not game.bids_on_coal().contains("old scores")
}

test "old scores count in a trade, and in whether an arm was made to do a job" {
  day = each(3, 4)
  var game = starting_on(day)
  give_grievances(edit game.body, :eustace, forgiven: 3, when: game.shift.now)
  give_grievances(edit game.body, :gus, forgiven: 2, when: game.shift.now)
  trade = trading.negotiate(game.body, game.hands, Job { chore: :stoke }).trade
  expect (trade?.taker == :eustace) == (day == 3)

  _ = game.play("Gus must make tea")
  expect game.body.sulkers().has(:gus) == (day == 4)
}

// ## Saturday's Royal Train

test "the first train at 11:00 or later is the Royal Train, on Saturday alone" {
  day = each(0..12)
  (turn, clock) = each((23, "10:55"), (24, "11:00"), (35, "11:55"))
  game = with_train_offered(day, turn)
  expect game.shift.now.clock() == clock
  expect game.railway.train?.service == if day is 5 | 11 and turn > 23 { :royal } else { :express }
}

test "the Royal Train is offered even after noon, and the week ends once it has gone another way" {
  var game = with_train_offered(5, 22)
  expect game.shift.now.clock() == "10:50"
    and game.play("answer the bell").has(:done(:clive, :bell))
  while game.shift.now.clock() != "12:30" { game.wait(1) }
  _ = game.see_train_through("set the road")
  expect game.shift.now.day == 5

  while game.railway.train is none { game.wait(1) }
  expect game.railway.train?.service == :royal
  game.wait(7)
  [:train_diverted(:royal), :shift_ended(shift, _, _), :week_ended(_), :day_began(_)] =
    game.play("wait").last_items(4) else panic("its bell has been ignored for 40 minutes")
  expect shift.diverted_trains == 1 and shift.marks() == shift.verdict().marks
}
