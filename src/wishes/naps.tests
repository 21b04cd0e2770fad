test "rest, nap or sleep is a nap when it has one arm's name" {
  word = each("rest", "nap", "sleep")
  for line in [
    "Gus, {word}",
    "{word}, Gus",
    "let Gus {word}",
    "help Gus {word}",
    "Gus must {word} now",
    "Gus, how about a {word}?",
    "Gus, drop off for a {word}",
  ] {
    expect parse(line) == [:wish(:nap(:gus))]
  }

  expect parse("Gus and Dot, {word}") fails :too_many_names
}

test "with no name, rest is a wait, and a nap needs one" {
  expect parse(each("rest", "have a rest", "wait for Gus to sleep")) == [:wish(:wait)]
  expect parse(each("nap", "sleep", "let the arms sleep")) fails :no_name
}

test "a part of a line that asks for both a nap and a job is unclear" {
  word = each("rest", "nap", "sleep")
  others: List<Text> = ["set the road", "answer the door"]
  for words in Chore.all.map(chore => "{chore.wish}") + others {
    expect parse("Gus, {words} after your {word}") fails :unknown_words
    expect parse("Gus, {word} and {words}") == parse("Gus, {word}") + parse(words)
  }

  expect parse(
    each("take a cat nap", "let Gus go to sleep on the gates", "let him go rest by the stove")
  ) fails :unknown_words
}

test "\"the rest\" is never a nap or a wait" {
  expect parse(each("do the rest", "the rest", "Gus, the rest")) fails :unknown_words
  expect parse("Gus, rest for the rest of the morning") == [:wish(:nap(:gus))]
  for chore in Chore.all {
    expect parse("Gus, {chore.wish} for the rest of us") == parse("Gus, {chore.wish}")
  }
}

test "a relief, a kindness or a question isn't taken for a nap" {
  word = each("rest", "nap", "sleep")
  for words in ["let go", "thanks", "how are you", "who would make tea"] {
    expect parse("Gus, {words} after your {word}") == parse("Gus, {words}")
  }

  expect parse("Gus, drop off the rest of the coal") fails :meddling
}

test "letting an arm go to sleep is a nap, but letting go of a lever is still a relief" {
  going = each("go to sleep", "go back to sleep", "go for a nap", "go rest")
  expect parse("let Gus {going}") == [:wish(:nap(:gus))]
  for line in ["let Gus go", "Gus, let go for a rest", "relieve Gus to let him {going}"] {
    expect parse(line) == [:wish(:relieve(:named(:gus), none))]
  }
}

expect parse("let the arms go to sleep") fails :no_name
