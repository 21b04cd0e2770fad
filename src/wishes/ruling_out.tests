test "a job that's forbidden isn't wished for" {
  expect parse(
    each("Gus mustn't stoke the stove", "ignore the bell", "anyone but Gus stoke")
  ) fails :negative
}

test "nothing is done that's wished not to be, however that's put" {
  deed = each(deeds())
  for verb in "do must should need could would ca wo sha".words() {
    for ending in ["n't", "n’t", "nt", " not"] {
      expect not is_acted_on("you {verb}{ending} {deed}")
    }
  }

  for opening in "never stop no nobody cannot ignore forget skip without except".words() {
    expect not is_acted_on("{opening} {deed}")
  }

  expect not is_acted_on("anybody but Hilda {deed}")
}

test "nothing in a line is done if it rules out a deed or an arm" {
  deed = each(deeds())
  for ruling in [
    "leave {deed} alone",
    "leave {deed} and the bell well alone",
    "avoid having to {deed}",
    "quit trying to {deed}",
    "do nothing about the need to {deed}",
    "do nothing at all about the need to {deed}",
    "someone other than Hilda {deed}",
    "{deed} instead of Hilda",
    "instead of Hilda, {deed}",
    "someone but Hilda {deed}",
    "somebody else but Hilda {deed}",
  ] {
    for line in [
      "{ruling}",
      "Dot, {ruling}",
      "please {ruling}?",
      "mop and {ruling}",
      "{ruling}. Mop",
    ] {
      expect not is_acted_on(line)
    }
  }
}

test "a wish to undo a job isn't taken for a wish to do it" {
  var undoings = List<Text>()
  for gates in ["the gates", "the gate", "gates", "the crossing", "those gates for the cat"] {
    undoings.append(["open {gates}", "open up {gates}", "keep {gates} open", "try opening {gates}"])
  }

  for fire in ["the fire", "the stove", "that blasted fire"] {
    undoings.append(["put out {fire}", "put {fire} out", "try putting {fire} out", "douse {fire}"])
  }

  for undoing in undoings {
    for line in ["{undoing}", "Gus must {undoing}", "could you {undoing}?", "mop, then {undoing}"] {
      expect parse(line) fails :negative
    }
  }
}

test "words that only sound like a ruling out leave a wish as it was" {
  (line, plain) = each(
    ("make a cup of tea instead", "make tea"),
    ("someone stoke the stove but be quick", "stoke"),
    ("put coal on the fire before it goes out", "stoke"),
    ("put out the flag", "wave the flag"),
    ("shut the open gates", "close the gates"),
    ("do nothing for about five minutes", "wait"),
    ("Gus must stoke the stove alone", "Gus must stoke"),
    ("look at the open gates", "look"),
    ("why did Gus leave the stove alone?", "why"),
  )
  expect parse(line) == parse(plain)
}
