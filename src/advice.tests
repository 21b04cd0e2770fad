// The advice that's printed in whole games, checked against the tests' own reckoning of what helps.
import random { Rng }
import ./bidding { Motives }
import ./bids { true_account }
import ./cabin { Chore, Lever }
import ./game { Game }
import ./heads { bullying_line, careless_line, easygoing_line }
import ./helpers { unwrapped }
import ./memory { Grievance }
import ./session { Session }
import ./wishes

// Whether an order is taken by its arm, which then has a grievance to show for it.
fn is_obeyed(game: Game, arm: Arm, order: Str) -> Bool {
  [:wish(wish)] = wishes.parse(order) catch _ { [] } else panic("{order} isn't one wish")
  var trial = copy game
  trial.grant(wish)
    .any(event => event is :wronged(victim, Grievance { wrong: :pressed(_), .. }) and victim == arm)
}

// What the head should be advised, on one line, after a refusal that left `game` as it is. Which
// orders would do is found by typing each of them.
fn true_advice(game: Game, task: Str, auction: Auction) -> Text {
  var running = List<Arm>(), rested = List<(Arm, Int)>(), unnamed = Map<Arm, Int>()
  for arm in Arm.all {
    :able(motives) = auction.bid(arm) else continue
    running.push(arm)
    unnamed[arm] = motives.willingness() - motives.call
    if game.hands.lever_of(arm) is not none { continue }
    fresh = Motives { ..motives, tiredness: 0 }.willingness()
    if fresh > 0 { rested.push((arm, fresh)) }
  }

  if running.is_empty() { return "Try again when one of them is free." }
  var sentences = List<Text>()
  if rested.min_by(((arm, fresh)) => (-fresh, arm.label)) is some((keenest, _)) {
    sentences.push(
      if game.household.is_thirsty() {
        "Tiredness is in the way, but no arm rests until you've had your tea."
      } else {
        `Tiredness is in the way, so "wait" may help.`
      }
    )
    if game.body.nap is none {
      sentences.push("A nap may help: try \"{keenest.label}, nap\".")
    }
  }

  owed = game.body.sulkers().filter(arm => running.has(arm)).map(arm => "{arm.label}")
  if not owed.is_empty() {
    sentences.push("{listed(owed)} {if owed.size == 1 { "is" } else { "are" }} owed an apology.")
  }

  obedient = Arm.all.filter(arm => is_obeyed(game, arm, "{arm.label} must {task}"))
  sentences.push(match obedient.min_by(arm => (-unnamed[arm], arm.label)) {
    some(arm) => "You can type \"{arm.label} must {task}\", at the price of a grudge."
    none => "No order would do. You must make amends first."
  })

  sentences.join(" ")
}

// Wishes for each job and relief in a copy of the session, and checks the advice after any refusal.
// Returns that advice.
fn check_advice(session: Session, edit rng: Rng) -> List<Text> {
  tasks = Chore.all.map(chore => "{chore.wish}") + Lever.all.map(lever => "take over {lever.label}")
  var given = List<Text>()
  for task in tasks {
    arm = Arm.all[rng.below(8)].name
    var trial = copy session
    reply = trial.reply(["{task}", "{arm} {task}", "{arm} must {task}"][rng.below(3)]).join("\n")
    (_, some(refusal)) = reply.cut_text("\nNobody will ") else continue

    // Things have changed since.
    if trial.game.turns_played != session.game.turns_played { continue }

    some((refused, auction)) = trial.auctions.last() else panic("a refusal has its bids")
    advice = true_advice(trial.game, refused, auction)
    told = unwrapped([refusal.cut_text("\n\n").0])
    ending: Text = match refused.cut_text(" from ") {
      (_, some(holder)) => " {holder} keeps hold."
      (_, none) => ""
    }

    expect told == "{refused}: {true_account(auction)} {advice}{ending}"
    given.push("{advice}{ending}")
  }

  given
}

// Returns all the advice that was checked, in a game whose head goes from bad to worse.
fn check_advice_in_game(seed: Int, first_day: Size = 0) -> List<Text> {
  var session = Session.new(seed), rng = random.new(seed), given = List<Text>()
  while session.game.shift.now.day < first_day { _ = session.reply("wait") }
  for turn in 0..100 {
    _ = session.reply(match turn {
      0..=19 => easygoing_line(session.game, edit rng)
      20..=39 => careless_line(session.game, edit rng)
      else => bullying_line(edit rng)
    })

    given.append(check_advice(session, edit rng))
  }

  given
}

test "the advice after a refusal offers all that can help, and nothing else" (seed: u32) {
  _ = check_advice_in_game(seed)
}

test "the advice and the bids are as true at the branch meeting" (seed: u32) {
  _ = check_advice_in_game(seed, first_day: 4)
}

test "the games that are watched call for every kind of advice" {
  var given = List<Text>()
  for seed in 0..10 { given.append(check_advice_in_game(seed)) }
  for words in [
    "wait", "your tea", "nap", "is owed", "are owed", "must take", "amends", "is free",
  ] {
    expect given.any(advice => advice.contains(words))
  }
}
