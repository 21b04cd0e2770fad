// The helpers that all the tests of reading share, and the tests of what wishes.stet itself reads.
// Each part in wishes/ has the tests of its own wordings.

fn job(chore: Chore, call: Call? = none) -> Request { :wish(:job(Job { chore, call })) }

// A way of putting each kind of request that changes something.
fn deeds() -> List<Text> {
  others: List<Text> = [
    "set the road",
    "answer the door",
    "relieve Gus",
    "take over the gates",
    "let go",
    "thank Beryl",
    "give Dot a shrimp",
    "apologise to Gus",
    "let Gus sleep",
    "wait",
  ]
  Chore.all.map(chore => "{chore.wish}") + others
}

// Whether a line would change anything. One that's refused doesn't.
fn is_acted_on(line: Str) -> Bool {
  requests = parse(line) catch _ { return false }
  requests.any(request => request is not :question(_))
}

// The requests in a line, or why it's refused.
fn reading_of(line: Str) -> Text {
  requests = parse(line) catch confusion { return "{confusion}" }
  "{requests}"
}

// ## Any line

test "any text is either understood or refused" (line: Text) {
  _ = parse(line) catch _ {}
}

test "an unclear line is refused whole" {
  expect parse("make tea and juggle") fails :unknown_words
  expect parse("don't answer the bell") fails :negative
  expect parse("Beryl and Gus, make tea") fails :too_many_names
}

// Each row has words for one reading, and then words for a later one.
test "a clause that fits two readings gets the earlier" {
  (earlier, later) = each(
    ("why", "never"),
    ("never", "look"),
    ("look", "thanks"),
    ("thanks", "relieve"),
    ("relieve Gus", "nap"),
    ("Gus nap", "help"),
    ("fetch", "tea"),
    ("tea", "road"),
    ("road", "door"),
    ("door", "exit"),
    ("exit", "help"),
    ("help", "status"),
    ("status", "wait"),
    ("wait", "grudges"),
    ("grudges", "week"),
    ("week", "arms"),
  )
  expect reading_of(earlier) != reading_of(later)
  for line in ["{earlier} {later}", "{later} {earlier}"] {
    expect reading_of(line) == reading_of(earlier)
  }
}

// ## Kindnesses

test "a kindness needs a name, and isn't taken for a chore" {
  expect parse("thanks for the tea, Beryl") == [:wish(:be_kind(:thanks, :beryl))]
  expect parse("Sorry, Gus") == [:wish(:be_kind(:apology, :gus))]
  expect parse("give Dot a shrimp") == [:wish(:be_kind(:shrimp, :dot))]
  expect parse("sorry") fails :no_name
}

// ## Waiting

expect parse("wait for the train") == [:wish(:wait)]

test "what's waited for isn't wished for" {
  deed = each(deeds())
  for waiting in ["wait for", "wait until", "wait till"] {
    expect parse("let's {waiting} they {deed}") == [:wish(:wait)]
    expect parse("{deed} while we {waiting} the train") == parse(deed)
  }
}

// ## Asking about an arm or the week

expect parse("Hilda") == [:question(:about(:hilda))]
expect parse("Hilda, juggle") fails :unknown_words

test "the week can be asked about, but doesn't get in the way of a wish" {
  expect parse(each("week", "marks", "votes", "how many marks have I?", "how will the arms vote?"))
    == [:question(:week)]
  expect parse("make tea for the week") == [job(:brew)] and parse("wait a week") == [:wish(:wait)]
}

// ## Quitting

test "a head that mentions quitting is told how, whatever else is unclear" {
  expect parse(
    each("juggle and exit", "bye. Don't stoke", "how do I quit?")
  ) fails :mentions_quitting
}

test "a goodbye that's part of a wish isn't about quitting" {
  expect parse("wave goodbye to the train") == [job(:wave)]
  expect parse("say goodbye to the vicar") == [:wish(:answer_door(none))]
}
