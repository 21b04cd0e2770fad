// Heads of several tempers, each of which makes up the next line of a game for the tests to play.
import random { Rng }
import ./arms { Arm }
import ./cabin { Chore, Lever }
import ./game { Game }

// A head that seldom names an arm and often makes amends, so that the arms go on working, trading
// and relieving each other for shift after shift.
pub fn easygoing_line(game: Game, edit rng: Rng) -> Text {
  var line = List<Text>()
  for chore in game.needs() {
    if rng.chance(0.3) { continue }
    line.push(
      if rng.chance(0.2) { "{Arm.all[rng.below(8)].name} {chore.wish}" } else { chore.wish }
    )
  }

  if rng.chance(0.3) { line.push("take over the {Lever.all[rng.below(3)].name}") }
  if rng.choice(game.body.sulkers()) is some(arm) { line.push("sorry {arm.name}") }
  (line + ["thank {Arm.all[rng.below(8)].name}", "wait"]).join(", ")
}

// An easygoing head that also wishes for a nap in every line, often for an arm on a lever.
pub fn drowsy_line(game: Game, edit rng: Rng) -> Text {
  holder = game.hands.holder(:lever(Lever.all[rng.below(3)]))
  nap = "{(holder else Arm.all[rng.below(8)]).name} nap"
  others = easygoing_line(game, edit rng)
  if rng.chance(0.5) { "{nap}, {others}" } else { "{others}, {nap}" }
}

// A head that mostly wishes for what's needed, but bullies, meddles and dawdles.
pub fn careless_line(game: Game, edit rng: Rng) -> Text {
  var line = List<Text>()
  for _ in 0..rng.between(1, 5) {
    arm = Arm.all[rng.below(8)].name
    chore = (rng.choice(game.needs()) else Chore.all[rng.below(Chore.all.size)]).wish
    line.push(match rng.below(18) {
      0..=3 => "{chore}"
      4..=5 => "{arm} {chore}"
      6..=9 => "{arm} must {chore}"
      10 => "{arm} must {Chore.all[rng.below(Chore.all.size)].wish}"
      11 => "set the road"
      12 => "relieve {arm}"
      13 => "{arm} must take over"
      14 => "{["sorry", "thank", "shrimp for"][rng.below(3)]} {arm}"
      15 => "take the {Lever.all[rng.below(3)].name} from {arm}"
      16 => "{arm} nap"
      else => "wait"
    })
  }

  line.join(", ")
}

// A head that gives nothing but orders, until the arms are past obeying them.
pub fn bullying_line(edit rng: Rng) -> Text {
  tasks = Chore.all.map(chore => "{chore.wish}") + ["take over", "take over"]
  (tasks.map(task => "{Arm.all[rng.below(8)].name} must {task}") + ["wait"]).join(", ")
}

// Apologizes to one arm, and then orders each in turn to do whatever the train needs.
pub fn contrite_line(game: Game) -> Text {
  var line = Arm.all.map(arm => "sorry {arm.name}")
  for chore in game.railway.needs(game.hands) {
    line.append(Arm.all.map(arm => "{arm.name} must {chore.wish}"))
  }

  (line + ["wait"]).join(", ")
}
