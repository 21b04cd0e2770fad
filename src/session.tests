// What the head reads. These leave out the dialogue, which may be rewritten freely.

// The reply to a line, with its layout taken out.
fn Session.hear(edit self, line: Str) -> Text { @reply(line).join(" ").words().list().join(" ") }

fn with_gus_on_the_gates() -> Session {
  var session = Session.new(1)
  for line in ["wait", "answer the bell", "close the gates"] { _ = session.reply(line) }
  session
}

test "the head is told who hands over, who does the job, what's resented and what comes next" {
  var session = with_gus_on_the_gates()
  reply = session.hear("Gus must stoke the stove")
  expect reply.contains("Hilda takes hold of the gate lever, and only then does Gus let go.")
  expect reply.contains("Gus shovels on coal")
  expect reply.contains("Gus will remember being made to stoke the stove.")
  expect reply.contains("The Atlantic express stands at the signal")
  expect reply.ends_with(
    "Hilda has the gates. Sulking: Gus. [Monday 09:20] To do: pull the signal; make tea."
  )
}

test "a forgiven grievance is still listed" {
  var session = with_gus_on_the_gates()
  expect session.hear("grudges").starts_with("Nobody has a grievance.")
  for line in ["Gus must stoke the stove", "Gus must feed the cat", "sorry, Gus"] {
    _ = session.reply(line)
  }

  forgiven = "Gus On Monday at 09:15 I was made to stoke the stove. (Forgiven, not forgotten.)"
  expect session.hear("grudges")
    .starts_with("Eustace On Monday at 09:20 you gave the cat's dinner to Gus. {forgiven}")
  expect session.hear("Gus").contains(forgiven)
}

test "questions are answered truly, and change nothing" {
  (question, answer) = each(
    (
      "Gus",
      "Dislikes the coal and the paperwork Good at the gates Bad at the tea and the paperwork",
    ),
    ("arms", "Gus Warm, 1 job this shift, holding the gate lever."),
    ("look", "kettle held by Beryl mug by the desk"),
    (
      "who would stoke the stove?",
      "Eustace is the most willing at 3: zeal 3 Gus is unwilling at -1",
    ),
    (
      "who would mop?",
      "Hilda is the most willing at 5: zeal 4, dislikes it -2, offered a trade +3",
    ),
    ("help", "Questions take no time."),
    ("stoke the stove and juggle", "Not all of that made sense to the arms, so nothing is done."),
  )
  var session = with_gus_on_the_gates()
  _ = session.reply("fill the kettle")
  before = copy session.game
  expect session.hear(question).contains(answer)
  expect session.game.body == before.body and session.game.turn == before.turn
}

test "asking about a thing doesn't get it done" {
  var session = with_gus_on_the_gates()
  before = copy session.game
  _ = session.reply(
    each("who would set the road?", "who would relieve Gus?", "is the stove lit?", "how do I quit?")
  )
  expect session.game.body == before.body and session.game.turn == before.turn
  expect not session.is_over
}

test "why shows who bid to take a lever over, whether or not the head asked for it" {
  var session = with_gus_on_the_gates()
  _ = session.reply(each("Gus must stoke the stove", "relieve Gus"))
  expect session.hear("why").contains("Take the gate lever from Gus: Admiral is willing at 2")
}

test "Eustace doesn't complain about the tea while the kettle is still being filled" {
  var session = Session.new(each(0..10))
  waiting = List.filled(7, "wait")
  for line in ["Eustace must make tea"] + waiting + ["Beryl, stoke", "wait", "wait", "wait"] {
    _ = session.reply(line)
  }

  _ = session.reply("shrimp for Beryl")
  reply = session.hear("Eustace must make tea")
  expect reply.contains("Eustace will remember") and not reply.contains("On Monday at 10:05")
}
