const addresses: List<Text> = ["", "Oh, ", "Hilda, ", "Now Hilda ", "Hilda! ", "And "]

expect parse("who would make tea?") == [:question(:who(Job { chore: :brew }))]

test "whatever can be asked for politely can be asked about, and then it isn't done" {
  deed = each(deeds())
  expect is_acted_on(deed)
  for opening in ["please", "could somebody", "would you", "how about we"] {
    expect is_acted_on("{opening} {deed}?")
  }

  for address in ["", "Oh, ", "Hilda, "] {
    for opening in [
      "who would",
      "who's going to",
      "tell me who would",
      "which arm would",
      "what if we",
      "when do we",
      "where do I",
      "how do I",
      "is it time to",
      "are we to",
      "does anyone",
      "did anybody",
      "should I",
      "do we need to",
      "have I got to",
      "can anyone reach to",
    ] {
      expect not is_acted_on("{address}{opening} {deed}?")
    }
  }
}

test "a question mark makes a question of any sentence but a request" {
  deed = each(deeds())
  for address in addresses {
    for opening in [
      "", "will they", "can I just", "could we", "would it", "shall I", "so you", "why,",
    ] {
      for mark in ["?", " ?", "?!", "!?", "...?", ", please?", ", would you?", " and why?"] {
        expect not is_acted_on("{address}{opening} {deed}{mark}")
      }
    }
  }
}

test "a question needs no mark, and runs to the end of its sentence" {
  deed = each(deeds())
  for address in addresses + ["Please, "] {
    for opening in ["have you", "do you", "am I to", "tell me to", "show me how to", "why", "is"] {
      expect not is_acted_on("{address}{opening} {deed}")
    }
  }

  for opening in ["Could you tell me", "Gus, would you please show me"] {
    expect not is_acted_on("{opening} how to {deed}?")
  }

  for question in [
    "why", "who would make tea", "where is the mop", "tell me about Gus", "how is Dot",
  ] {
    for joint in [" and ", " then ", ", and then ", ", ", " & ", ": ", " and why and "] {
      expect not is_acted_on("{question}{joint}{deed}")
      expect not is_acted_on("Look. {question}{joint}{deed}. Look.")
    }

    for stop in ["? ", ". ", "! ", "; "] {
      expect parse("{question}{stop}{deed}") == parse(question) + parse(deed)
      expect parse("{deed}. {question}{stop}") == parse(deed) + parse(question)
    }

    expect parse("{deed} and {question}") == parse(deed) + parse(question)
  }
}

test "a request means the same with a question mark as without" {
  chore = each(Chore.all)
  var openings: List<Text> = ["please", "please,", "how about we", "what about if we"]
  for verb in "can could would will".words() {
    for subject in ["you", "someone", "somebody", "anyone", "anybody", "I have you"] {
      openings.push("{verb} {subject}")
    }

    expect parse("{verb} Gus {chore.wish}?") == [job(chore, Call { arm: :gus, tone: :asked })]
  }

  for address in addresses {
    for opening in openings {
      expect parse("{address}{opening} {chore.wish} and wait?")
        == parse("{address}{chore.wish} and wait")
    }
  }
}

test "an arm that's named in a question isn't given the next job" {
  expect parse("Why did you pick Clive and Gus? Stoke the stove.") == [:question(:why), job(:stoke)]
}

expect parse("why not?") == [:question(:why)]

test "a question is answered with a negative in it as it is without" {
  deed = each(deeds())
  for negative in ["won't", "can't", "doesn't", "will not"] {
    expect parse("why {negative} anyone {deed}?") == [:question(:why)]
    expect not is_acted_on("who {negative} {deed}?")
    expect parse("who {negative} make tea?") == parse("who would make tea?")
  }
}
