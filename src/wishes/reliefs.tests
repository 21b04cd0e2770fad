// Each way of saying that an arm has a lever, which `lever` is the words for.
fn as_held_by(arm: Arm, lever: Str) -> List<Text> {
  owned = ["'s", "'", "’s", "’"].map(ending => "{arm.label}{ending} {lever}")
  owned + ["from", "for", "from the", "for poor"].map(word => "the {lever} {word} {arm.label}")
}

// Expects these words to be just that relief, whoever is asked to take over and wherever.
fn expect_relief(words: Str, holder: Holder, taker: Arm) {
  expect parse(words) == [:wish(:relieve(holder, none))]
  to = taker.label
  for line in ["{to}, {words}", "{words}, {to}", "{words} for a bit, {to}", "ask {to} to {words}"] {
    expect parse(line) == [:wish(:relieve(holder, Call { arm: taker, tone: :asked }))]
  }
}

test "a lever's holder is told apart from its relief" {
  hilda = Call { arm: :hilda, tone: :asked }
  expect parse(each("relieve Gus", "Gus, let go")) == [:wish(:relieve(:named(:gus), none))]
  expect parse(each("Hilda, relieve Gus", "Gus, hand over to Hilda", "Hilda, take over from Gus"))
    == [:wish(:relieve(:named(:gus), hilda))]
  expect parse(each("Hilda, take over the gates", "hand the gates over to Hilda"))
    == [:wish(:relieve(:of(:gates), hilda))]
  expect parse(each("relieve Gus, Hilda", "hand over from Gus to Hilda"))
    == [:wish(:relieve(:named(:gus), hilda))]
  expect parse("let go") == [:wish(:relieve(:longest_serving, none))]
}

test "a relief means the same wherever the arm is addressed" {
  (holder, taker) = each((Arm.gus, Arm.hilda), (Arm.hilda, Arm.gus))
  from = holder.label
  to = taker.label
  call = Call { arm: taker, tone: :asked }
  by_name = Wish.relieve(:named(holder), call)
  by_both = Wish.relieve(:named_on(holder, :gates), call)
  for (addressed, words, wish) in [
    (to, "relieve {from}", by_name),
    (to, "take over from {from}", by_name),
    (to, "take the gate lever from {from}", by_both),  // This is how the game itself puts it.
    (to, "relieve the gates from {from}", by_both),
    (to, "take over {from}'s gates", by_both),
    (to, "take over {from}'s lever", by_name),
    (from, "hand over to {to}", by_name),
    (from, "hand the gates over to {to}", by_both),
    (to, "take over the gates", Wish.relieve(:of(:gates), call)),
    (to, "relieve the gates", Wish.relieve(:of(:gates), call)),
    (from, "let go", Wish.relieve(:named(holder), none)),
    (from, "try to let go", Wish.relieve(:named(holder), none)),
  ] {
    for line in ["{addressed}, {words}", "{words}, {addressed}", "ask {addressed} to {words}"] {
      expect parse(line) == [:wish(wish)]
    }
  }
}

test "however a relief marks its holder, it's for that arm and for any lever that it names" {
  holder = each(Arm.all)
  taker = Arm.all[(Int(holder) + 1) % Arm.all.size]
  for verb in ["take", "take over", "relieve", "hand over", "release", "let go of"] {
    for held in as_held_by(holder, "lever") {
      expect_relief("{verb} {held}", :named(holder), taker)
    }

    for lever in Lever.all {
      for held in as_held_by(holder, lever.name) + as_held_by(holder, "{lever.name} lever") {
        expect_relief("{verb} {held}", :named_on(holder, lever), taker)
      }
    }
  }

  for held in as_held_by(holder, "job") + ["from {holder.label}", "for {holder.label}"] {
    for ending in ["", " before the train comes"] {
      expect_relief("take over {held}{ending}", :named(holder), taker)
    }
  }
}

test "an arm that's only asked isn't taken for the holder" {
  hilda = Call { arm: :hilda, tone: :asked }
  expect parse(
    each("take over for ten minutes, Hilda", "take over for me Hilda", "'Hilda' take over")
  ) == [:wish(:relieve(:longest_serving, hilda))]
  expect parse(each("Gus, hand over for a bit to Hilda", "relieve Gus from duty, Hilda"))
    == [:wish(:relieve(:named(:gus), hilda))]
  expect parse("Hilda, take the signal") == [job(:signal, hilda)]
}

test "a relief with two holders is unclear" {
  expect parse(
    each("take over Gus' lever from Admiral", "relieve Gus for Admiral")
  ) fails :too_many_names
}

expect parse("take over Gus's and Admiral's levers") fails :too_many_names

test "handing over the token and letting the train go aren't reliefs" {
  expect parse("hand over the token") == [job(:token)]
  expect parse("let the train go") == [:wish(:set_road(none))]
}

test "a lever changes hands only if nothing else is the thing to be handed over" {
  (start, end) = each(
    ("hand over", ""),
    ("hand", "over"),
    ("let go of", ""),
    ("let", "go"),
    ("release", ""),
    ("take over", ""),
  )
  for lever in Lever.all {
    expect parse("{start} {lever.label} {end} before tea") == [:wish(:relieve(:of(lever), none))]
  }

  others: List<Text> = ["the train", "the vicar", "the cat", "the tea", "the parcel"]
  for other in others + Thing.all.map(thing => "{thing.label}") {
    requests = parse("{start} {other} {end}") catch _ { [] }
    expect not requests.any(request => request is :wish(:relieve(_, _)))
  }
}
