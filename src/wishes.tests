import ./cabin { Thing }

fn job(chore: Chore, call: Call? = none) -> Request { :wish(:job(Job { chore, call })) }

test "every chore can be wished for in the game's own words" {
  chore = each(Chore.all)
  expect parse(chore.wish) == [job(chore)]
}

test "other ways of putting it" {
  expect parse("Could somebody put the KETTLE on?") == [job(:brew)]
  expect parse("give the vicar some tea") == [job(:serve)]
  expect parse("do the washing-up") == [job(:wash)]
}

test "a line can hold several wishes" {
  expect parse("bell, tea and then feed the cat") == [job(:bell), job(:brew), job(:feed)]
}

test "an arm can be named before or after its job" {
  beryl = Call { arm: :beryl, tone: :asked }
  expect parse(each("Beryl, make tea", "make tea, Beryl, please", "ask beryl to make tea"))
    == [job(:brew, beryl)]
  expect parse("bell, and Beryl, tea") == [job(:bell), job(:brew, beryl)]
}

test "a name at the end of one sentence doesn't go to the next" {
  expect parse("Stoke the stove, Gus, now! Make tea.")
    == [job(:stoke, Call { arm: :gus, tone: :ordered }), job(:brew)]
  expect parse("sorry, Gus and make tea") == [:wish(:be_kind(:apology, :gus)), job(:brew)]
}

test "an arm can be ordered" {
  expect parse(each("Gus must stoke the stove", "Gus, coal, now!", "Gus, stoke it. I insist."))
    == [job(:stoke, Call { arm: :gus, tone: :ordered })]
}

test "an unclear line is refused whole" {
  expect parse("make tea and juggle") fails :unknown_words
  expect parse("don't answer the bell") fails :negative
  expect parse("Beryl and Gus, make tea") fails :too_many_names
}

test "a job that's forbidden isn't wished for" {
  expect parse(
    each("Gus mustn't stoke the stove", "ignore the bell", "anyone but Gus stoke")
  ) fails :negative
}

expect parse(" , ") == []
expect parse("who would make tea?") == [:question(:who(Job { chore: :brew }))]

test "any text is either understood or refused" (line: Text) {
  _ = parse(line) catch _ {}
}

test "a kindness needs a name, and isn't taken for a chore" {
  expect parse("thanks for the tea, Beryl") == [:wish(:be_kind(:thanks, :beryl))]
  expect parse("Sorry, Gus") == [:wish(:be_kind(:apology, :gus))]
  expect parse("give Dot a shrimp") == [:wish(:be_kind(:shrimp, :dot))]
  expect parse("sorry") fails :no_name
}

expect parse("Hilda") == [:question(:about(:hilda))]
expect parse("Hilda, juggle") fails :unknown_words

test "naming a thing isn't always a wish for its chore" {
  expect parse(each("where is the kettle?", "look at the stove")) == [:question(:look)]
  expect parse(each("pass the kettle to Dot", "Beryl, put down the mop")) fails :meddling
  expect parse("let the train pass") == [:wish(:set_road(none))]
  expect parse("drop the signal") == [:wish(:relieve(:of(:signal), none))]
}

// A way of putting each kind of request that changes something.
fn deeds() -> List<Text> {
  others: List<Text> = [
    "set the road",
    "answer the door",
    "relieve Gus",
    "take over the gates",
    "let go",
    "thank Beryl",
    "give Dot a shrimp",
    "apologise to Gus",
    "let Gus sleep",
    "wait",
  ]
  Chore.all.map(chore => "{chore.wish}") + others
}

// Whether a line would change anything. One that's refused doesn't.
fn is_acted_on(line: Str) -> Bool {
  requests = parse(line) catch _ { return false }
  requests.any(request => request is not :question(_))
}

test "whatever can be asked for politely can be asked about, and then it isn't done" {
  deed = each(deeds())
  expect is_acted_on(deed)
  for opening in ["please", "could somebody", "would you", "how about we"] {
    expect is_acted_on("{opening} {deed}?")
  }

  for address in ["", "Oh, ", "Hilda, "] {
    for opening in [
      "who would",
      "who's going to",
      "tell me who would",
      "which arm would",
      "what if we",
      "when do we",
      "where do I",
      "how do I",
      "is it time to",
      "are we to",
      "does anyone",
      "did anybody",
      "should I",
      "do we need to",
      "have I got to",
      "can anyone reach to",
    ] {
      expect not is_acted_on("{address}{opening} {deed}?")
    }
  }
}

const addresses: List<Text> = ["", "Oh, ", "Hilda, ", "Now Hilda ", "Hilda! ", "And "]

test "a question mark makes a question of any sentence but a request" {
  deed = each(deeds())
  for address in addresses {
    for opening in [
      "", "will they", "can I just", "could we", "would it", "shall I", "so you", "why,",
    ] {
      for mark in ["?", " ?", "?!", "!?", "...?", ", please?", ", would you?", " and why?"] {
        expect not is_acted_on("{address}{opening} {deed}{mark}")
      }
    }
  }
}

test "a question needs no mark, and runs to the end of its sentence" {
  deed = each(deeds())
  for address in addresses + ["Please, "] {
    for opening in ["have you", "do you", "am I to", "tell me to", "show me how to", "why", "is"] {
      expect not is_acted_on("{address}{opening} {deed}")
    }
  }

  for opening in ["Could you tell me", "Gus, would you please show me"] {
    expect not is_acted_on("{opening} how to {deed}?")
  }

  for question in [
    "why", "who would make tea", "where is the mop", "tell me about Gus", "how is Dot",
  ] {
    for joint in [" and ", " then ", ", and then ", ", ", " & ", ": ", " and why and "] {
      expect not is_acted_on("{question}{joint}{deed}")
      expect not is_acted_on("Look. {question}{joint}{deed}. Look.")
    }

    for stop in ["? ", ". ", "! ", "; "] {
      expect parse("{question}{stop}{deed}") == parse(question) + parse(deed)
      expect parse("{deed}. {question}{stop}") == parse(deed) + parse(question)
    }

    expect parse("{deed} and {question}") == parse(deed) + parse(question)
  }
}

test "a request means the same with a question mark as without" {
  chore = each(Chore.all)
  var openings: List<Text> = ["please", "please,", "how about we", "what about if we"]
  for verb in "can could would will".words() {
    for subject in ["you", "someone", "somebody", "anyone", "anybody", "I have you"] {
      openings.push("{verb} {subject}")
    }

    expect parse("{verb} Gus {chore.wish}?") == [job(chore, Call { arm: :gus, tone: :asked })]
  }

  for address in addresses {
    for opening in openings {
      expect parse("{address}{opening} {chore.wish} and wait?")
        == parse("{address}{chore.wish} and wait")
    }
  }
}

test "an arm that's named in a question isn't given the next job" {
  expect parse("Why did you pick Clive and Gus? Stoke the stove.") == [:question(:why), job(:stoke)]
}

test "nothing is done that's wished not to be, however that's put" {
  deed = each(deeds())
  for verb in "do must should need could would ca wo sha".words() {
    for ending in ["n't", "n’t", "nt", " not"] {
      expect not is_acted_on("you {verb}{ending} {deed}")
    }
  }

  for opening in "never stop no nobody cannot ignore forget skip without except".words() {
    expect not is_acted_on("{opening} {deed}")
  }

  expect not is_acted_on("anybody but Hilda {deed}")
}

test "nothing in a line is done if it rules out a deed or an arm" {
  deed = each(deeds())
  for ruling in [
    "leave {deed} alone",
    "leave {deed} and the bell well alone",
    "avoid having to {deed}",
    "quit trying to {deed}",
    "do nothing about the need to {deed}",
    "do nothing at all about the need to {deed}",
    "someone other than Hilda {deed}",
    "{deed} instead of Hilda",
    "instead of Hilda, {deed}",
    "someone but Hilda {deed}",
    "somebody else but Hilda {deed}",
  ] {
    for line in [
      "{ruling}",
      "Dot, {ruling}",
      "please {ruling}?",
      "mop and {ruling}",
      "{ruling}. Mop",
    ] {
      expect not is_acted_on(line)
    }
  }
}

test "a wish to undo a job isn't taken for a wish to do it" {
  var undoings = List<Text>()
  for gates in ["the gates", "the gate", "gates", "the crossing", "those gates for the cat"] {
    undoings.append(["open {gates}", "open up {gates}", "keep {gates} open", "try opening {gates}"])
  }

  for fire in ["the fire", "the stove", "that blasted fire"] {
    undoings.append(["put out {fire}", "put {fire} out", "try putting {fire} out", "douse {fire}"])
  }

  for undoing in undoings {
    for line in ["{undoing}", "Gus must {undoing}", "could you {undoing}?", "mop, then {undoing}"] {
      expect parse(line) fails :negative
    }
  }
}

test "words that only sound like a ruling out leave a wish as it was" {
  (line, plain) = each(
    ("make a cup of tea instead", "make tea"),
    ("someone stoke the stove but be quick", "stoke"),
    ("put coal on the fire before it goes out", "stoke"),
    ("put out the flag", "wave the flag"),
    ("shut the open gates", "close the gates"),
    ("do nothing for about five minutes", "wait"),
    ("Gus must stoke the stove alone", "Gus must stoke"),
    ("look at the open gates", "look"),
    ("why did Gus leave the stove alone?", "why"),
  )
  expect parse(line) == parse(plain)
}

test "wishes mean the same when they're joined as they do alone" {
  sentences = [
    "make tea",
    "Beryl, make tea",
    "Gus! Stoke the stove",
    "answer the bell, Admiral",
    "mop the floor, Dot, please",
    "Gus, coal, now",
    "Gus, stoke it. I insist",
    "Hilda must set the road",
    "sorry, Gus",
    "Dot, nap",
    "please, wait",
  ]
  first = each(sentences)
  for second in sentences {
    for joint in [" and ", ", and ", ", then ", " & ", "; ", ". ", "! "] {
      line = "{first}{joint}{second}"
      ends_in_name = ["Admiral", "Dot, please", "Gus"].any(name => first.ends_with(name))
      if ends_in_name and joint is " and " | ", and " | " & " and second.starts_with("Gus!") {
        expect parse(line) fails :too_many_names
      } else {
        expect parse(line) == parse(first) + parse(second)
      }
    }
  }
}

test "a name that's added to a wish's own is one too many, unless it has a wish of its own" {
  others: List<Text> = ["thank", "sorry,", "a shrimp for", "relieve", "take over from", "nap,"]
  start = each(others + Chore.all.map(chore => "{chore.wish},"))
  for joint in [" and ", ", and ", " & ", " please and ", " and then "] {
    for added in [
      "Gus", "the Admiral", "Gus, please", "Gus as well", "Gus for the tea", "Gus and Dot",
    ] {
      for next in ["", ", then stoke", " and stoke", "; stoke", ". Stoke", "! Gus, stoke"] {
        expect parse("{start} Clive{joint}{added}{next}") fails :too_many_names
      }
    }

    for own in ["Gus, stoke", "Gus must stoke", "Gus, nap", "thank Gus", "Gus, how are you"] {
      expect parse("{start} Clive{joint}{own}") == parse("{start} Clive") + parse(own)
    }
  }
}

test "a name still leads into the next wish if it isn't added to another" {
  expect parse(each("thank Clive. Gus! Stoke", "thank Clive. And Gus! Stoke"))
    == parse("thank Clive") + parse("Gus, stoke")
  expect parse("make tea and Gus! Stoke") == parse("make tea") + parse("Gus, stoke")
}

expect parse("wait for the train") == [:wish(:wait)]

test "what's waited for isn't wished for" {
  deed = each(deeds())
  for waiting in ["wait for", "wait until", "wait till"] {
    expect parse("let's {waiting} they {deed}") == [:wish(:wait)]
    expect parse("{deed} while we {waiting} the train") == parse(deed)
  }
}

expect parse("why not?") == [:question(:why)]

test "a question is answered with a negative in it as it is without" {
  deed = each(deeds())
  for negative in ["won't", "can't", "doesn't", "will not"] {
    expect parse("why {negative} anyone {deed}?") == [:question(:why)]
    expect not is_acted_on("who {negative} {deed}?")
    expect parse("who {negative} make tea?") == parse("who would make tea?")
  }
}

test "the week can be asked about, but doesn't get in the way of a wish" {
  expect parse(each("week", "marks", "votes", "how many marks have I?", "how will the arms vote?"))
    == [:question(:week)]
  expect parse("make tea for the week") == [job(:brew)] and parse("wait a week") == [:wish(:wait)]
}

test "a head that mentions quitting is told how, whatever else is unclear" {
  expect parse(
    each("juggle and exit", "bye. Don't stoke", "how do I quit?")
  ) fails :mentions_quitting
}

test "a goodbye that's part of a wish isn't about quitting" {
  expect parse("wave goodbye to the train") == [job(:wave)]
  expect parse("say goodbye to the vicar") == [:wish(:answer_door(none))]
}

// Each row has words for one reading, and then words for a later one.
test "a clause that fits two readings gets the earlier" {
  (earlier, later) = each(
    ("why", "never"),
    ("never", "look"),
    ("look", "thanks"),
    ("thanks", "relieve"),
    ("relieve Gus", "nap"),
    ("Gus nap", "help"),
    ("fetch", "tea"),
    ("tea", "road"),
    ("road", "door"),
    ("door", "exit"),
    ("exit", "help"),
    ("help", "status"),
    ("status", "wait"),
    ("wait", "grudges"),
    ("grudges", "week"),
    ("week", "arms"),
  )
  expect reading_of(earlier) != reading_of(later)
  for line in ["{earlier} {later}", "{later} {earlier}"] {
    expect reading_of(line) == reading_of(earlier)
  }
}

// The requests in a line, or why it's refused.
fn reading_of(line: Str) -> Text {
  requests = parse(line) catch confusion { return "{confusion}" }
  "{requests}"
}
