// What the head reads. These leave out the dialogue, which may be rewritten freely.
import random
import ./arms { Arm }
import ./helpers { unwrapped }
import ./script { Prompt, Prompter }
import ./shifts { weekdays }

// ## Helpers

// The reply to a line, with its layout taken out.
fn Session.hear(edit self, line: Str) -> Text { unwrapped(@reply(line)) }

// Types a line that must leave the cabin as it was, and returns the reply.
fn Session.hear_to_no_effect(edit self, line: Str) -> Text {
  before = copy @game
  reply = @hear(line)
  expect not @is_over and @game.turns_played == before.turns_played
  expect @game.body == before.body and @game.hands == before.hands
  expect @game.household == before.household and @game.railway == before.railway
  reply
}

// Lets the trains and the visitors go hang, which wrongs no arm. Returns the last reply.
fn Session.idle_until(edit self, time: Str) -> Text {
  var reply = ""
  while "{@game.shift.now.weekday()} {@game.shift.now.clock()}" != time { reply = @hear("wait") }
  reply
}

fn with_lines_played(lines: [Str], seed: Int = 1) -> Session {
  var session = Session.new(seed)
  for line in lines { _ = session.reply(line) }
  session
}

// It's 09:15, and the express still needs its signal.
fn with_gus_on_the_gates() -> Session {
  with_lines_played(["wait", "answer the bell", "close the gates"])
}

// It's 09:15, Gus has the gates, and Admiral has the signal.
fn with_road_set() -> Session {
  with_lines_played(["make tea", "answer the bell", "set the road"])
}

// It's 09:35, the head is thirsty, and Beryl, Eustace and Hilda each bid 0 to fill the kettle.
fn with_sour_opening() -> Session {
  with_lines_played([
    "wait",
    "Beryl must stoke the stove",
    "wait",
    "wait",
    "feed the cat",
    "wait",
    "Beryl must answer the door",
  ])
}

// ## A turn and its prompt

test "the head is told who hands over, who does the job, what's resented and what comes next" {
  var session = with_gus_on_the_gates()
  reply = session.hear("Gus must stoke the stove")
  expect reply.contains("Hilda takes hold of the gate lever, and only then does Gus let go.")
  expect reply.contains("Gus shovels on coal")
  expect reply.contains("Gus will remember being made to stoke the stove.")
  expect reply.contains("The Atlantic express stands at the signal")
  expect reply.ends_with(
    "Hilda has the gates. Sulking: Gus. [Monday 09:20] To do: pull the signal; make tea."
  )
}

test "Eustace doesn't complain about the tea while the kettle is still being filled" {
  lines = ["Eustace must make tea"]
    + List.filled(7, "wait")
    + ["Beryl, stoke", "wait", "wait", "wait", "shrimp for Beryl"]
  var session = with_lines_played(lines, seed: each(0..10))
  reply = session.hear("Eustace must make tea")
  expect reply.contains("Eustace will remember") and not reply.contains("On Monday at 10:05")
}

test "\"z\" is a wait" {
  expect Session.new(1).reply("z") == Session.new(1).reply("wait")
  expect Session.new(1).hear("z").contains("[Monday 09:05]")
}

test "an empty line prints just the prompt again" {
  expect with_lines_played(["wait"]).hear_to_no_effect("")
    == "The Atlantic express needs its levers held within 3 turns. "
      + "[Monday 09:05] To do: answer the bell; make tea."
}

test "the prompt counts down to the train" {
  var session = Session.new(1)
  for (line, state) in [
    ("wait", "needs its levers held within 3 turns"),
    ("answer the bell", "needs its levers held within 2 turns"),
    ("close the gates", "needs its levers held this turn"),
    ("wait", "is being kept waiting"),
  ] {
    expect session.hear(line).contains("The Atlantic express {state}.")
  }

  expect with_lines_played(["wait", "answer the bell"])
    .hear("set the road")
    .contains("The Atlantic express is on its way.")
}

test "the prompt counts down a visitor's patience" {
  (waits, patience) = each((6, "5 more turns"), (10, "1 more turn"))
  expect with_lines_played(List.filled(waits - 1, "wait"))
    .hear("wait")
    .contains("The District Inspector will wait {patience}.")
}

// ## Names and orders

test "\"order\" and \"force\" make a name an order" {
  var session = with_lines_played(["wait"])
  expect session.hear(each("order Gus to stoke the stove", "force Gus to stoke the stove"))
    .starts_with("You Gus! Stoke the stove. At once.")
}

test "\"now\" makes an order even of a polite request" {
  (opening, announcement, sulkers): (Str, Str, List<Arm>) = each(
    ("Now, ", "You Beryl! Stoke the stove. At once.", [:beryl]),
    ("", "You Beryl, would you stoke the stove?", []),
  )
  var session = with_lines_played(["wait"])
  reply = session.hear("{opening}Beryl, would you please stoke the stove?")
  expect reply.starts_with(announcement) and reply.contains("Beryl shovels on coal")
  expect session.game.body.sulkers() == sulkers
}

test "a misspelt name is passed over" {
  var session = with_lines_played(["wait"])
  expect session.hear("Eustice must stoke the stove").starts_with("You Somebody stoke the stove.")
}

test "a name for the tea counts for the kettle too, when nobody would fill it unasked" {
  (line, haggling, bid) = each(
    ("Beryl must make tea", "You Beryl! Fill the kettle. At once.", 10),
    ("Beryl, make tea", "You Beryl, would you fill the kettle?", 4),
  )
  var session = with_sour_opening()
  reply = session.hear(line)
  expect reply.starts_with(haggling) and not reply.contains("Somebody fill the kettle")
  expect not reply.contains("Nobody will") and reply.contains("[Monday 09:40]")

  why = session.hear("why")
  expect why.starts_with("Fill the kettle: Beryl is the most willing at {bid}:")
  expect why.contains("Make tea: Beryl is the most willing at {bid}:")
  expect why.count("Fill the kettle:") == 1

  grudges = session.hear("grudges")
  expect grudges.contains("Beryl On Monday at 09:35 I was made to fill the kettle.")
  expect grudges.contains("Beryl On Monday at 09:35 I was made to make tea.")
}

test "a name for the tea counts only for the brewing, when some arm would fill the kettle" {
  var session = Session.new(1)
  expect session.hear("Eustace must make tea").starts_with("You Somebody fill the kettle.")
  why = session.hear("why")
  expect why.starts_with("Fill the kettle: Beryl is the most willing at 5:")
  expect why.contains("Eustace is the most willing at 11:")
  expect session.game.body.sulkers() == [:beryl, :eustace]
  expect session.game.body.temper(:eustace).memory.grievances.size == 1
}

test "the second of two arms that are thanked isn't given the next job" {
  line = each(
    "thank Clive and Gus, then stoke the stove",
    "Thank you, Clive and Gus. Stoke the stove.",
    "sorry, Clive and Gus; stoke the stove",
    "relieve Gus and Admiral",
  )
  var session = with_lines_played(["wait", "answer the bell"])
  reply = session.hear_to_no_effect(line)
  expect reply.contains("One arm to a wish") and reply.contains("[Monday 09:10]")
}

test "a name after \"and\" goes with a wish of its own" {
  var session = with_lines_played(["wait", "answer the bell"])
  reply = session.hear("thank Clive and Gus, stoke the stove")
  expect reply.contains("Clive will be keener")
    and reply.contains("Gus, would you stoke the stove?")
}

// ## Advice

// Types a line that ends in a refusal, and returns the paragraphs that follow the bids.
fn Session.advice_on(edit self, line: Str) -> Text {
  (_, some(refusal)) = @reply(line).join("\n").cut_text("\nNobody will ") else panic("it was taken")
  text = unwrapped([refusal.cut_text("\n\n").0])
  (_, some(place)) = text.cut_text(" can't reach ") else panic("the bids end with that: {text}")
  place.cut_text(". ").1 else panic("there's no advice: {text}")
}

test "a thirsty head isn't advised to wait" {
  var session = with_sour_opening()
  expect session.advice_on(each("Gus must make tea", "make tea"))
    == "Tiredness is in the way, but no arm rests until you've had your tea. "
      + `A nap may help: try "Beryl, nap". `
      + "Beryl and Hilda are owed an apology. "
      + `You can type "Beryl must fill the kettle", at the price of a grudge.`
  expect session.game.shift.now.clock() == "09:35"
  expect session.hear("why").starts_with("Fill the kettle:")

  _ = session.reply("Beryl must fill the kettle")
  expect session.game.household.is_kettle_full
  expect session.hear("why").starts_with("Fill the kettle: Beryl is the most willing")
}

test "the order that's advised is for the arm that's nearest to willing, by the alphabet in a tie" {
  var session = with_lines_played([
    "make tea",
    "Beryl must stoke the stove",
    "wait",
    "answer the bell",
    "Eustace must fill the kettle",
  ])
  expect session.advice_on("stoke the stove")
    == `Tiredness is in the way, so "wait" may help. `
      + `A nap may help: try "Beryl, nap". `
      + "Beryl and Eustace are owed an apology. "
      + `You can type "Eustace must stoke the stove", at the price of a grudge.`

  why = session.hear("why")
  for bid in ["Beryl is unwilling at -1", "Eustace is unwilling at 0", "Gus is unwilling at 0"] {
    expect why.contains(bid)
  }

  expect session.hear("Eustace must stoke the stove").contains("Eustace shovels on coal")
}

test "the nap that's advised gets a thirsty head its kettle filled, with no shrimp or order" {
  var session = with_sour_opening()
  expect session.advice_on("fill the kettle").contains(`"Beryl, nap"`)
  _ = session.reply("Beryl, nap")
  _ = session.idle_until("Monday 10:05")
  expect session.hear("fill the kettle").contains("Beryl fills the kettle")
}

test "no nap is advised while an arm is asleep" {
  var session = with_sour_opening()
  advice = session.advice_on("Dot, nap; make tea")
  expect advice.starts_with("Tiredness is in the way") and not advice.contains("nap")
}

// ## Questions

test "questions are answered truly, and change nothing" {
  (question, answer) = each(
    (
      "Gus",
      "Dislikes the coal and the paperwork Good at the gates Bad at the tea and the paperwork",
    ),
    ("arms", "Gus Warm, 1 job this shift, holding the gate lever."),
    ("look", "kettle held by Beryl mug by the desk"),
    (
      "who would stoke the stove?",
      "Eustace is the most willing at 3: zeal 3 Gus is unwilling at -1",
    ),
    (
      "who would mop?",
      "Hilda is the most willing at 5: zeal 4, dislikes it -2, offered a trade +3",
    ),
    ("help", "Questions take no time. week (or marks, or votes)"),
    ("votes", "You would have 8 votes, and need 6."),
    ("stoke the stove and juggle", "Not all of that made sense to the arms, so nothing is done."),
  )
  var session = with_gus_on_the_gates()
  _ = session.reply("fill the kettle")
  expect session.hear_to_no_effect(question).contains(answer)
}

test "a short form prints what its long one does, and takes no time" {
  (short, long) = each(
    ("l", "look"),
    ("status", "look"),
    ("cabin", "look"),
    ("x Gus", "Gus"),
    ("commands", "help"),
  )
  expect Session.new(1).reply(short) == Session.new(1).reply(long)
  expect Session.new(1).hear_to_no_effect(short).contains("[Monday 09:00]")
}

test "\"arms\" shows what each arm owes, and how many grudges it's nursing" {
  expect with_lines_played(["wait", "stoke the stove"])
    .hear("arms")
    .contains("Beryl Fresh, 0 jobs this shift, owing Eustace the kettle.")

  var session = with_lines_played(["wait", "Gus must stoke the stove", "Gus must answer the bell"])
  arms = session.hear("arms")
  expect arms.contains("Gus Tired, 2 jobs this shift, nursing 2 grudges.")
  expect arms.contains("Clive Fresh, 0 jobs this shift, nursing 1 grudge.")
}

test "a forgiven grievance is still listed" {
  expect with_gus_on_the_gates().hear("grudges").starts_with("Nobody has a grievance.")

  var session = with_lines_played([
    "wait",
    "answer the bell",
    "close the gates",
    "Gus must stoke the stove",
    "Gus must feed the cat",
    "sorry, Gus",
  ])
  forgiven = "Gus On Monday at 09:15 I was made to stoke the stove. (Forgiven, not forgotten.)"
  expect session.hear("grudges")
    .starts_with("Eustace On Monday at 09:20 you gave the cat's dinner to Gus. {forgiven}")
  expect session.hear("Gus").contains(forgiven)
}

test "why has nothing to show at first, and keeps the last bids through a wait" {
  expect Session.new(1).hear("why").starts_with("There's been nothing to argue about yet.")

  why = with_lines_played(["make tea", "wait"]).hear("why")
  expect why.starts_with("Fill the kettle: Beryl is the most willing at 5")
  expect why.contains("Make tea: Beryl is the most willing at 7")
}

test "why shows who bid to take a lever over, whether or not the head asked for it" {
  var session = with_gus_on_the_gates()
  _ = session.reply(each("Gus must stoke the stove", "relieve Gus"))
  expect session.hear("why").contains("Take the gate lever from Gus: Admiral is willing at 2")
}

test "asking about a thing doesn't get it done" {
  var session = with_gus_on_the_gates()
  _ = session.hear_to_no_effect(
    each("who would set the road?", "who would relieve Gus?", "is the stove lit?", "how do I quit?")
  )
}

test "a question isn't carried out" {
  line = each(
    "Gus, have you stoked the stove?",
    "Gus, do you like stoking the stove",
    "Am I meant to answer the bell?",
    "Have you had a nap, Gus?",
    "who would answer the bell and make tea?",
    "why did Beryl fill the kettle and make the tea",
    "tell me about the stove",
  )
  var session = with_lines_played(["wait"])
  expect session.hear_to_no_effect(line).contains("[Monday 09:05]")
}

test "asking about the train pulls no lever" {
  var session = with_lines_played(["wait", "answer the bell"])
  _ = session.hear_to_no_effect("Will the train be late?")
}

test "\"show me\" isn't a wish to show the register" {
  var session = with_lines_played(List.filled(6, "wait"))
  reply = session.hear_to_no_effect("show me the week")
  expect reply.contains("You have 0 marks") and reply.contains("[Monday 09:30]")
}

test "a request is carried out though it has a question mark" {
  (line, outcome) = each(
    ("Could somebody answer the bell?", "Clive taps out the reply"),
    ("Gus, would you stoke the stove?", "Gus shovels on coal"),
    ("Can I have some tea?", "Beryl makes the tea"),
    ("Gus, how about a nap?", "Gus is asleep until 09:35"),
  )
  var session = with_lines_played(["wait"])
  expect session.hear(line).contains(outcome)
}

test "a question is answered, and a wish in the next sentence goes ahead" {
  var session = with_lines_played(["wait"])
  expect session.hear_to_no_effect("tell me about Gus").starts_with("Gus is the longest arm")
  reply = session.hear("Who would make tea? Answer the bell.")
  expect reply.starts_with("If you wished to make tea:")
    and reply.contains("Clive taps out the reply")
}

// ## Lines that are unclear, or could mean two things

test "each kind of line that's refused gets its own answer, and takes no time" {
  (line, answer) = each(
    ("extinguish the stove", "You needn't wish for things not to be done."),
    ("reopen the gates", "You needn't wish for things not to be done."),
    ("pass the kettle to Dot", "The arms fetch and carry for themselves."),
    ("quit!!", `type "quit" by itself`),
  )
  reply = with_lines_played(["wait", "answer the bell"]).hear_to_no_effect(line)
  expect reply.contains(answer) and reply.contains("[Monday 09:10]")
}

test "what's ruled out isn't done" {
  line = each(
    "Gus, leave the stove alone",
    "Gus, quit stoking the stove",
    "avoid the bell",
    "do nothing about the bell",
    "put the fire out",
    "someone other than Gus stoke the stove",
    "someone but Gus stoke the stove",
    "someone stoke the stove instead of Gus",
  )
  var session = with_lines_played(["wait"])
  expect session.hear_to_no_effect(line).contains("You needn't wish for things not to be done.")
}

test "opening the gates doesn't close them" {
  var session = with_lines_played(["wait", "answer the bell"])
  _ = session.hear_to_no_effect("open the gates")
}

test "\"nothing\", \"instead\" and \"open\" rule nothing out by themselves" {
  var session = with_lines_played(["wait"])
  expect session.hear("Gus, stoke the stove instead").contains("Gus shovels on coal")
  expect session.hear("do nothing").contains("[Monday 09:15]")
  _ = session.idle_until("Monday 09:30")
  expect session.hear("open the door").contains("Somebody show the register.")
}

test "a part of a line with the key words of two wishes is just one of them" {
  (line, plain, outcome) = each(
    ("fill in the register", "fill the kettle", "Beryl fills the kettle."),
    ("Eustace, give the cat a treat", "give Eustace a shrimp", "Eustace is as good as new."),
  )
  reply = with_lines_played(["wait"]).hear(line)
  expect reply.contains(outcome) and reply == with_lines_played(["wait"]).hear(plain)
}

// ## Reliefs

test "a relief goes ahead if it names the holder's own lever, or none" {
  var session = with_road_set()
  expect session.hear(each("Gus, let go of the gates", "Gus, let go", "relieve Gus"))
    .contains("Hilda takes hold of the gate lever, and only then does Gus let go.")
}

test "a relief is for the arm that's named as the holder" {
  var session = with_road_set()
  expect session.hear(each("take over Gus' lever", "take over for Gus", "take the lever from Gus"))
    .contains("Hilda has the gates and Admiral has the signal.")
}

test "taking over an arm's job relieves that arm, and not the one that has held on longest" {
  var session =
    with_lines_played(["make tea", "answer the bell", "close the gates", "pull the signal"])
  reply = session.hear("take over Admiral's job")
  expect reply.contains("only then does Admiral let go") and not reply.contains("does Gus let go")
}

test "taking an arm's lever pulls no other" {
  var session = with_lines_played(["make tea", "answer the bell", "close the gates"])
  reply = session.hear(
    each("take the lever from Gus", "take Gus's lever", "somebody must take the lever from Gus")
  )
  expect reply.contains("Hilda has the gates. [Monday 09:20]")
  expect not session.game.hands.is_pulled(:signal) and session.game.body.sulkers().is_empty()
}

test "a relief is refused if its holder hasn't its lever" {
  (line, facts) = each(
    ("Gus, let go of the signal", "Gus has the gates and Admiral has the signal"),
    ("take the signal from Gus", "Gus has the gates and Admiral has the signal"),
    ("Hilda, take over the signal from Gus", "Gus has the gates and Admiral has the signal"),
    ("relieve Gus of the points", "Gus has the gates and nobody has the points"),
    ("Hilda, let go of the gates", "Hilda has no lever and Gus has the gates"),
  )
  var session = with_road_set()
  reply = session.hear_to_no_effect(line)
  expect reply.starts_with("{facts}, so nothing is handed over.")
  expect reply.contains("[Monday 09:15]")
}

test "the rest of a line goes ahead when its relief is refused" {
  var session = with_road_set()
  reply = session.hear("Gus, let go of the signal and stoke the stove")
  expect reply.starts_with("Gus has the gates and Admiral has the signal, so")
  expect reply.contains("shovels on coal") and reply.contains("[Monday 09:20]")
}

test "a holder with a bare apostrophe has to have the lever that's named" {
  var session = with_road_set()
  reply = session.hear_to_no_effect("take over Gus' signal")
  expect reply.contains("nothing is handed over") and reply.contains("[Monday 09:15]")
}

test "a holder's apostrophe may be left out just before its lever" {
  expect with_road_set()
    .hear(each("take over Admirals signal", "take over Admirals lever"))
    .contains("Fenella takes hold of the signal lever, and only then does Admiral let go.")

  reply = with_road_set().hear_to_no_effect("take over Admirals gates")
  expect reply.starts_with(
    "Admiral has the signal and Gus has the gates, so nothing is handed over."
  )
  expect reply.contains("[Monday 09:15]")
}

// ## Naps

expect Session.new(1).hear("help").contains("Nap Gus, rest (or nap, or sleep")

test "an arm puts down what it's holding, sleeps for half an hour and wakes fresh" {
  var session = with_lines_played(["make tea"])
  reply = session.hear("Beryl, take a nap")
  expect reply.starts_with("Beryl leaves the kettle by the sink.")
  expect reply.contains("Beryl is asleep until 09:35. [Monday 09:10]")
  for time in ["09:15", "09:20", "09:25", "09:30"] {
    expect session.hear("wait").contains("Beryl is asleep until 09:35. [Monday {time}]")
  }

  expect session.hear("arms").contains("Beryl Fresh, 2 jobs this shift, asleep.")
  waking = session.hear("wait")
  expect waking.contains("Beryl wakes up") and waking.contains("[Monday 09:35]")
  expect not session.hear("arms").contains("asleep")
  beryl = session.game.body.temper(:beryl)
  expect beryl.tiredness == 0 and beryl.memory.grievances.is_empty() and beryl.jobs == 2
}

test "an order to a sleeping arm leaves the job to another, and wrongs nobody" {
  var session = with_lines_played(["Clive, rest"])
  expect session.hear("Clive must answer the bell").contains("Admiral taps out the reply")
  expect session.hear("why")
    .contains("Admiral is the most willing at 4: zeal 4 Clive is asleep Gus")
  expect session.hear("grudges").starts_with("Nobody has a grievance.")
}

test "only one arm sleeps at a time, and the rest of a refused line goes ahead" {
  var session = with_lines_played(["let Gus sleep"])
  refusal = "Only one arm sleeps at a time, and Gus is asleep until 09:30."
  for line in ["Dot, nap", "Gus, nap"] {
    told = session.hear_to_no_effect(line)
    expect told.starts_with(refusal) and told.contains("[Monday 09:05]")
  }

  reply = session.hear("Dot, nap; answer the bell")
  expect reply.starts_with(refusal) and reply.contains("Clive taps out the reply")
  expect session.idle_until("Monday 09:30").contains("Gus wakes up")
  expect session.hear("Dot, nap").contains("Dot is asleep until 10:00.")
}

test "a nap begins at once, after whatever came earlier in its line" {
  early = with_lines_played(["Beryl, rest; make tea"]).game
  expect early.body.temper(:beryl).jobs == 0 and early.body.tempers.sum(each => each.jobs) == 2

  var session = Session.new(1)
  reply = session.hear("make tea; thank Beryl; Beryl, rest")
  for words in ["fills the kettle", "makes the tea", "will be keener", "is asleep until 09:30"] {
    expect reply.contains("Beryl {words}")
  }
}

test "\"let Gus go to sleep\" is a nap, before which he hands over any lever" {
  var session = Session.new(1)
  expect session.hear("let Gus go to sleep").contains("Gus is asleep until 09:30.")

  session = with_road_set()
  expect session.hear("let Gus go to sleep")
    .contains("Hilda has the gates and Admiral has the signal. Gus is asleep until 09:45.")
}

test "words that only sound like a nap send nobody for one" {
  var session = Session.new(1)
  expect session.hear_to_no_effect("nap").contains("Say which arm you mean.")
  washing = session.hear_to_no_effect("Gus, do the rest of the washing")
  expect washing.starts_with("The mug is as clean") and washing.contains("[Monday 09:00]")
  expect session.hear("rest").contains("[Monday 09:05]") and session.game.body.nap is none
}

test "\"the rest\", or a nap with a job in it, does nothing" {
  line = each(
    "Gus, do the rest",
    "Beryl, make tea and let Gus do the rest",
    "Gus, take a cat nap",
    "Gus, sleep by the stove",
    "Gus, rest until the train comes",
  )
  var session = Session.new(1)
  expect session.hear_to_no_effect(line).contains("Not all of that made sense")
}

test "\"rest\" with no name, beside a job's key word, is a wish for that job" {
  var session = with_lines_played(["wait", "answer the bell"])
  reply = session.hear("rest until the train comes")
  expect reply.contains("Gus heaves the gates shut") and reply.contains("Admiral pulls the signal")
}

// ## The week

test "the opening gives the aim" {
  opening = Session.new(1).opening().join(" ")
  for words in [
    "on probation until Saturday",
    "16 marks from District Office",
    "votes of six arms",
  ] {
    expect opening.contains(words)
  }
}

// A head that does the day's work, and keeps on the right side of its arms.
fn Session.work_until(edit self, day: Int) -> Text {
  var replies = List<Text>()
  while @game.shift.now.day < day {
    apologies = @game.body.sulkers().map(arm => "sorry {arm.name}")
    needs = @game.needs().map(chore => "{chore.wish}")
    replies.push(@hear((apologies + needs + ["set the road", "wait"]).join(", ")))
  }

  replies.join(" ")
}

test "each report gives the shift's marks and the week's total, and so does \"week\"" {
  var session = Session.new(each(0..5)), total = 0, days = ""
  for day in 1..=3 {
    told = session.work_until(day)
    headings = ["DISGRACEFUL", "COMPLAINTS", "SATISFACTORY", "EXEMPLARY"]
    marks = headings.find_where(heading => told.contains("Telegram {heading}"))
      else panic("there's no telegram")
    total += marks
    expect told.contains("Marks {marks} today, and {total} of 16 this week")

    days.add("{weekdays[day - 1]} {marks.with_noun("mark", "marks")} ")
    expect session.hear("week").contains("{days}You have {total} mark")
  }

  expect total > 0
}

// The arms that "week" says would vote for the head.
fn Session.supporters(edit self) -> List<Arm> {
  told = @hear("week")
  Arm.all.filter(arm => told.contains("{arm.label} would vote for you"))
}

test "an arm would vote against the head until its grievance is settled" {
  var session = Session.new(1)
  told = session.hear("week")
  expect told.contains("You have 0 marks this week, and need 16.")
  expect told.contains("You would have 8 votes") and told.contains("[Monday 09:00]")
  expect session.supporters() == Arm.all

  _ = session.reply("Eustace must make tea")
  for name in ["Beryl", "Eustace"] {
    expect session.hear("week").contains("{name} would vote against you, for 1 open grievance ")
  }

  expect session.supporters().size == 6
  _ = session.reply("sorry, Eustace")
  expect session.supporters() == Arm.all.filter(arm => arm != :beryl)
}

test "the ending follows Saturday's report, and another week follows that" {
  var session = Session.new(1)
  told = session.idle_until("Monday of week 2 09:00")
  expect told.contains(
    "Marks 0 today, with 0 for the Royal Train, and 0 of 16 this week END OF THE WEEK."
  )
  expect told.contains("Votes 8, and you needed 6 LIKED BUT NOT RESPECTED")
  expect told.contains("on probation for another week") and not session.is_over
}

test "a day's trouble is announced with its rule before its first prompt, and is in \"week\"" {
  troubles: List<(Text, Text, Text)> = [
    ("Tuesday", "frost", "adds 2 more tiredness"),
    ("Wednesday", "market day", "the next comes in 10 minutes, and not 20"),
    ("Thursday", "fog", "20 minutes longer to go by, which isn't lateness"),
    ("Friday", "the branch meeting", "1 less willing for each of its forgiven grievances"),
    ("Saturday", "the Royal Train", "earns 2 more marks if it's on time"),
  ]
  (day, trouble, rule) = each(troubles)
  var session = Session.new(1)
  for week in ["", " of week 2"] {
    _ = session.idle_until("Monday{week} 09:00")
    expect session.hear("week").starts_with("Monday has no trouble")
    morning = session.idle_until("{day}{week} 09:00").cut_text("[{day}").0
    for told in [morning, session.hear("week")] {
      expect told.contains("{day}'s trouble is {trouble}.") and told.contains(rule)
    }
  }
}

// A scene's words, as they'd be heard.
fn scene(topic: Text) -> Text {
  var prompter = Prompter.new(), rng = random.new(1)
  speeches = prompter.deal(Prompt { cue: :story, topic }, edit rng)
  speeches.map(speech => "{speech.speaker.label} {speech.words}").join(" ")
}

test "each day's story is told once, a scene before each half hour's prompt from 09:00 to 11:30" {
  var session = Session.new(1), told = ""
  while session.game.shift.now.day < 12 {
    for line in ["week", "wait"] { told.add(" {session.hear(line)}") }
  }

  for day, trouble in ["frost", "market", "fog", "meeting", "royal_train"] {
    for time in ["09:00", "09:30", "10:00", "10:30", "11:00", "11:30"] {
      afterward = told.split_text(scene("{trouble} {time}")).list()[1..]
      prompts = afterward.map(text => text.cut(']').0.cut('[').1 else "")
      expect prompts == ["{weekdays[day + 1]} {time}", "{weekdays[day + 1]} of week 2 {time}"]
    }
  }
}

// ## Quitting

test "one word ends the game" {
  var session = Session.new(1)
  expect session.hear(each("quit", "Quit.", "bye!")) == "" and session.is_over
}

test "a line that only mentions quitting does nothing, and says how to quit" {
  line = each(
    "Will I lose my marks if I quit?",
    "Can I save before I quit?",
    "So what happens if I quit?",
    "Gus, quit sulking",
    "say goodbye to the driver",
    "help quit",
    "quit?",
    "make tea and quit",
  )
  var session = Session.new(1)
  expect session.hear_to_no_effect(line).contains(`type "quit" by itself`)
}

test "the game ends just when the whole line is a word for quitting, whatever is around it" {
  word = each("quit", "exit", "bye", "goodbye", "QUIT", "GoodBye")
  blanks: List<Text> = ["", " ", "\t "]
  stops = blanks + [".", "!", " ! "]
  joined = ["make tea", "wait", "help", "week", "Gus", "please", "quit"].flat_map(
    other => [" ", ", ", " and ", "; ", ". ", "? "].map(joint => (other, joint))
  )
  for before in blanks + ["I ", ".", "\""] + joined.map(each => "{each.0}{each.1}") {
    for after in stops + ["?", "?!", ",", ";", "..."] + joined.map(each => "{each.1}{each.0}") {
      var session = Session.new(1)
      _ = session.reply("{before}{word}{after}")
      expect session.is_over == (blanks.has(before) and stops.has(after))
    }
  }
}

test "quitting on Saturday brings no ending" {
  var session = Session.new(1)
  _ = session.idle_until("Saturday 11:55")
  expect session.hear("quit") == "" and session.is_over
}
