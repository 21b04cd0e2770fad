import ./cabin { Thing }

fn job(chore: Chore, call: Call? = none) -> Request { :wish(:job(Job { chore, call })) }

test "every chore can be wished for in the game's own words" {
  chore = each(Chore.all)
  expect parse(chore.wish) == [job(chore)]
}

test "other ways of putting it" {
  expect parse("Could somebody put the KETTLE on?") == [job(:brew)]
  expect parse("give the vicar some tea") == [job(:serve)]
  expect parse("do the washing-up") == [job(:wash)]
}

test "a line can hold several wishes" {
  expect parse("bell, tea and then feed the cat") == [job(:bell), job(:brew), job(:feed)]
}

test "an arm can be named before or after its job" {
  beryl = Call { arm: :beryl, tone: :asked }
  expect parse(each("Beryl, make tea", "make tea, Beryl, please", "ask beryl to make tea"))
    == [job(:brew, beryl)]
  expect parse("bell, and Beryl, tea") == [job(:bell), job(:brew, beryl)]
}

test "a name at the end of one sentence doesn't go to the next" {
  expect parse("Stoke the stove, Gus, now! Make tea.")
    == [job(:stoke, Call { arm: :gus, tone: :ordered }), job(:brew)]
  expect parse("sorry, Gus and make tea") == [:wish(:be_kind(:apology, :gus)), job(:brew)]
}

test "an arm can be ordered" {
  expect parse(each("Gus must stoke the stove", "Gus, coal, now!", "Gus, stoke it. I insist."))
    == [job(:stoke, Call { arm: :gus, tone: :ordered })]
}

test "an unclear line is refused whole" {
  expect parse("make tea and juggle") fails :unknown_words
  expect parse("don't answer the bell") fails :negative
  expect parse("Beryl and Gus, make tea") fails :too_many_names
}

expect parse(" , ") == []

test "any text is either understood or refused" (line: Text) {
  _ = parse(line) catch _ {}
}

test "a kindness needs a name, and isn't taken for a chore" {
  expect parse("thanks for the tea, Beryl") == [:wish(:be_kind(:thanks, :beryl))]
  expect parse("Sorry, Gus") == [:wish(:be_kind(:apology, :gus))]
  expect parse("give Dot a shrimp") == [:wish(:be_kind(:shrimp, :dot))]
  expect parse("sorry") fails :no_name
}

expect parse("Hilda") == [:question(:about(:hilda))]
expect parse("Hilda, juggle") fails :unknown_words

test "naming a thing isn't always a wish for its chore" {
  expect parse(each("where is the kettle?", "look at the stove")) == [:question(:look)]
  expect parse(each("pass the kettle to Dot", "Beryl, put down the mop")) fails :meddling
  expect parse("let the train pass") == [:wish(:set_road(none))]
  expect parse("drop the signal") == [:wish(:relieve(:of(:signal), none))]
}

// A way of putting each kind of request that changes something.
fn deeds() -> List<Text> {
  others: List<Text> = [
    "set the road",
    "answer the door",
    "relieve Gus",
    "take over the gates",
    "let go",
    "thank Beryl",
    "give Dot a shrimp",
    "apologise to Gus",
    "let Gus sleep",
    "wait",
  ]
  Chore.all.map(chore => "{chore.wish}") + others
}

// Whether a line would change anything. One that's refused doesn't.
fn is_acted_on(line: Str) -> Bool {
  requests = parse(line) catch _ { return false }
  requests.any(request => request is not :question(_))
}

test "wishes mean the same when they're joined as they do alone" {
  sentences = [
    "make tea",
    "Beryl, make tea",
    "Gus! Stoke the stove",
    "answer the bell, Admiral",
    "mop the floor, Dot, please",
    "Gus, coal, now",
    "Gus, stoke it. I insist",
    "Hilda must set the road",
    "sorry, Gus",
    "Dot, nap",
    "please, wait",
  ]
  first = each(sentences)
  for second in sentences {
    for joint in [" and ", ", and ", ", then ", " & ", "; ", ". ", "! "] {
      line = "{first}{joint}{second}"
      ends_in_name = ["Admiral", "Dot, please", "Gus"].any(name => first.ends_with(name))
      if ends_in_name and joint is " and " | ", and " | " & " and second.starts_with("Gus!") {
        expect parse(line) fails :too_many_names
      } else {
        expect parse(line) == parse(first) + parse(second)
      }
    }
  }
}

test "a name that's added to a wish's own is one too many, unless it has a wish of its own" {
  others: List<Text> = ["thank", "sorry,", "a shrimp for", "relieve", "take over from", "nap,"]
  start = each(others + Chore.all.map(chore => "{chore.wish},"))
  for joint in [" and ", ", and ", " & ", " please and ", " and then "] {
    for added in [
      "Gus", "the Admiral", "Gus, please", "Gus as well", "Gus for the tea", "Gus and Dot",
    ] {
      for next in ["", ", then stoke", " and stoke", "; stoke", ". Stoke", "! Gus, stoke"] {
        expect parse("{start} Clive{joint}{added}{next}") fails :too_many_names
      }
    }

    for own in ["Gus, stoke", "Gus must stoke", "Gus, nap", "thank Gus", "Gus, how are you"] {
      expect parse("{start} Clive{joint}{own}") == parse("{start} Clive") + parse(own)
    }
  }
}

test "a name still leads into the next wish if it isn't added to another" {
  expect parse(each("thank Clive. Gus! Stoke", "thank Clive. And Gus! Stoke"))
    == parse("thank Clive") + parse("Gus, stoke")
  expect parse("make tea and Gus! Stoke") == parse("make tea") + parse("Gus, stoke")
}

expect parse("wait for the train") == [:wish(:wait)]

test "what's waited for isn't wished for" {
  deed = each(deeds())
  for waiting in ["wait for", "wait until", "wait till"] {
    expect parse("let's {waiting} they {deed}") == [:wish(:wait)]
    expect parse("{deed} while we {waiting} the train") == parse(deed)
  }
}

test "the week can be asked about, but doesn't get in the way of a wish" {
  expect parse(each("week", "marks", "votes", "how many marks have I?", "how will the arms vote?"))
    == [:question(:week)]
  expect parse("make tea for the week") == [job(:brew)] and parse("wait a week") == [:wish(:wait)]
}

test "a head that mentions quitting is told how, whatever else is unclear" {
  expect parse(
    each("juggle and exit", "bye. Don't stoke", "how do I quit?")
  ) fails :mentions_quitting
}

test "a goodbye that's part of a wish isn't about quitting" {
  expect parse("wave goodbye to the train") == [job(:wave)]
  expect parse("say goodbye to the vicar") == [:wish(:answer_door(none))]
}

// Each row has words for one reading, and then words for a later one.
test "a clause that fits two readings gets the earlier" {
  (earlier, later) = each(
    ("why", "never"),
    ("never", "look"),
    ("look", "thanks"),
    ("thanks", "relieve"),
    ("relieve Gus", "nap"),
    ("Gus nap", "help"),
    ("fetch", "tea"),
    ("tea", "road"),
    ("road", "door"),
    ("door", "exit"),
    ("exit", "help"),
    ("help", "status"),
    ("status", "wait"),
    ("wait", "grudges"),
    ("grudges", "week"),
    ("week", "arms"),
  )
  expect reading_of(earlier) != reading_of(later)
  for line in ["{earlier} {later}", "{later} {earlier}"] {
    expect reading_of(line) == reading_of(earlier)
  }
}

// The requests in a line, or why it's refused.
fn reading_of(line: Str) -> Text {
  requests = parse(line) catch confusion { return "{confusion}" }
  "{requests}"
}
