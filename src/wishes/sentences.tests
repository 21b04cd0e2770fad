test "a line can hold several wishes" {
  expect parse("bell, tea and then feed the cat") == [job(:bell), job(:brew), job(:feed)]
}

expect parse(" , ") == []

test "wishes mean the same when they're joined as they do alone" {
  sentences = [
    "make tea",
    "Beryl, make tea",
    "Gus! Stoke the stove",
    "answer the bell, Admiral",
    "mop the floor, Dot, please",
    "Gus, coal, now",
    "Gus, stoke it. I insist",
    "Hilda must set the road",
    "sorry, Gus",
    "Dot, nap",
    "please, wait",
  ]
  first = each(sentences)
  for second in sentences {
    for joint in [" and ", ", and ", ", then ", " & ", "; ", ". ", "! "] {
      line = "{first}{joint}{second}"
      ends_in_name = ["Admiral", "Dot, please", "Gus"].any(name => first.ends_with(name))
      if ends_in_name and joint is " and " | ", and " | " & " and second.starts_with("Gus!") {
        expect parse(line) fails :too_many_names
      } else {
        expect parse(line) == parse(first) + parse(second)
      }
    }
  }
}

test "an arm can be named before or after its job" {
  beryl = Call { arm: :beryl, tone: :asked }
  expect parse(each("Beryl, make tea", "make tea, Beryl, please", "ask beryl to make tea"))
    == [job(:brew, beryl)]
  expect parse("bell, and Beryl, tea") == [job(:bell), job(:brew, beryl)]
}

test "a name at the end of one sentence doesn't go to the next" {
  expect parse("Stoke the stove, Gus, now! Make tea.")
    == [job(:stoke, Call { arm: :gus, tone: :ordered }), job(:brew)]
  expect parse("sorry, Gus and make tea") == [:wish(:be_kind(:apology, :gus)), job(:brew)]
}

test "a name that's added to a wish's own is one too many, unless it has a wish of its own" {
  others: List<Text> = ["thank", "sorry,", "a shrimp for", "relieve", "take over from", "nap,"]
  start = each(others + Chore.all.map(chore => "{chore.wish},"))
  for joint in [" and ", ", and ", " & ", " please and ", " and then "] {
    for added in [
      "Gus", "the Admiral", "Gus, please", "Gus as well", "Gus for the tea", "Gus and Dot",
    ] {
      for next in ["", ", then stoke", " and stoke", "; stoke", ". Stoke", "! Gus, stoke"] {
        expect parse("{start} Clive{joint}{added}{next}") fails :too_many_names
      }
    }

    for own in ["Gus, stoke", "Gus must stoke", "Gus, nap", "thank Gus", "Gus, how are you"] {
      expect parse("{start} Clive{joint}{own}") == parse("{start} Clive") + parse(own)
    }
  }
}

test "a name still leads into the next wish if it isn't added to another" {
  expect parse(each("thank Clive. Gus! Stoke", "thank Clive. And Gus! Stoke"))
    == parse("thank Clive") + parse("Gus, stoke")
  expect parse("make tea and Gus! Stoke") == parse("make tea") + parse("Gus, stoke")
}
