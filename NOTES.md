# Notes

## What must always hold
1. An arm holds one thing at a time, and nothing is in two arms at once.
2. An arm never lets go of a needed lever without handing it over.
3. Each job goes to the most willing arm that can reach it.
4. When nobody takes a job, I'm told why.
5. An unfair assignment may be forgiven, but it's never forgotten.
6. No train goes by unless its levers are held.
7. On every day, however badly I've treated my arms, I can still get the train through.
8. If the advice gives me an order to type, and nothing has changed since, typing it gets the job
   taken.
9. A relief that names a lever, or its holder, never moves any other lever.
10. An accepted apology leaves that arm with one fewer open grievance.
11. Each week is judged exactly once, on that week's marks and the arms' true grievances, by the
    same reckoning that `week` shows.
12. A day's trouble applies on that day alone.
13. A sleeping arm does no job, and is never left holding anything.
14. At most one arm is asleep, and no nap lasts more than half an hour.
15. The game ends only when I quit in one word, or the input ends.
16. A question is never carried out, and nor is a line that's unclear.

## Other rules
These are the ones that neither SPEC.md nor README.md gives.

### Reading a line
- A semicolon ends a sentence, so `answer the bell; who would make tea?` does both.
- A question that opens in the middle of a sentence, as in "make tea and who would mop", is just
  that part of it, unless the sentence is a question by its mark.
- "Could you tell me" and "could you show me" open questions, as "tell me" and "show me" do.
- A part with the key words of several wishes is a kindness before it's a relief, and a relief
  before it's a nap or a job. Of two jobs only one is done, so "fill in the register" fills the
  kettle.
- `l`, `status` and `cabin` mean `look`, `x Gus` means `Gus`, `commands` means `help` and `z` means
  `wait`. `week`, `marks` and `votes` ask how things stand, unless that part of the line is also a
  wish.
- A wish for something not to be done is unclear. That includes "leave … alone", "avoid", "quit",
  "nothing about", "other than", "instead of", "someone but", "somebody but", opening the gates, and
  putting out the fire or stove.
- A wish to pass, fetch or put down a thing is unclear, since the arms do that for themselves.
- A longer line that mentions quitting does nothing, and the head is told to type `quit` by itself.
  A goodbye in a job, a relief, a kindness or a nap, as in "wave goodbye", is passed over.
- With no name, "rest" means "wait", and "nap" or "sleep" asks which arm. Beside a job's key word,
  "rest" with no name is a wish for that job, so `rest until the train comes` sets the road.
- "Let Gus go to sleep" and "let Gus go for a nap" are naps, and not reliefs. "The rest" is never a
  nap or a wait.

### Naming an arm
- Naming an arm sways it, and doesn't choose it, so a keener arm can still take the job.
- "Insist", "order" and "force" make a name an order, as "must" and "now" do.
- A name between two wishes goes with the one in its own sentence, where "and" and "then" end one
  too. Between two commas, it goes with the second. A name in a question stays with that question.
- The head is told "One arm to a wish" for two names in a job, a kindness or a nap, and for a relief
  with two holders. So it is when a wish ends in a name, and "and" adds another that has no wish of
  its own before the next "and", "then" or end of sentence. "For the tea" isn't a wish of its own,
  in "thank Clive and Gus for the tea".
- In "make tea", a name always applies to the brewing, and each step is fair or unfair by itself. In
  "set the road", a name is for the first lever.

### Bidding
- Willingness is zeal (2 to 5), +3 for a loved chore, -2 for a disliked one, -1 for each 2 of
  tiredness, -2 for each open grievance, +2 if thanked, +5 if promised, +3 for a trade, and +4 if
  asked or +10 if ordered.
- An arm is willing above 0. A tie goes to the name that's first in the alphabet.
- An arm that's tired or dislikes a job may trade it, unless it loves it, was named or already owes
  one.
- When no arm is in the running for a refused job or relief, the advice is to try again when one is
  free. Otherwise it goes by those that are, as they were when they bid:
  - If one that isn't on a lever would be willing without its tiredness, it suggests "wait", or
    tells a thirsty head that no arm rests until it has had its tea. A name counts toward that. If
    no arm is asleep, it also suggests a nap for the one of those that would be most willing.
  - It names those with an open grievance as owed an apology.
  - It gives the words of an order for the one that's nearest to willing when nobody is named, with
    a tie going by the alphabet, and warns of the grudge. If no order would do, it says to make
    amends.

### Work and tiredness
- In "make tea", one arm may both fill the kettle and brew. No other two jobs fit in an arm's turn.
- Passing a thing isn't a job, so any arm that's not on a lever does it. A thing goes through a feud
  only if there's no way round.
- A job is botched two times in five by an arm that's bad at it, or at the door on a wet floor,
  unless it's the mopping. Taking over a lever is never botched. Botched tea wets the floor, but
  leaves the kettle and the pot as they were.
- A job adds 3 tiredness, or 2 for an expert, up to 12. So does taking over a lever. Holding one
  adds 1 a turn from the third turn.
- Arms lose 1 tiredness every fourth turn unless the head is thirsty, 2 when a thirsty head gets
  tea, and all of it overnight.

### Grievances and kindnesses
- These are unfair, in taking over a lever as in any job. A job raises only the first that applies
  of being named, a second disliked job and being 4 jobs ahead.
  - being named for a job that the arm was otherwise unwilling to do, or ordered to do a disliked
    one
  - a second disliked job in a shift, or a job when 4 jobs ahead of an arm that could have done it,
    unless the arm loves that job, promised it or traded for it
  - losing a loved job that it would have had, to an arm that only won by being named
  - doing a chore that another arm had promised to do for it, even if that arm is asleep
  - being left on a lever for half an hour
- An apology settles an arm's oldest open grievance, once an hour by the cabin's clock. A shrimp
  does so at any time, and ends its tiredness. Thanks count once after each job. One kindness takes
  effect in a turn.

### Levers and reliefs
- A lever is needed from when it's pulled until its train has gone by. The signal is pulled last.
- In a relief, an arm is the holder if it follows "from", "for" or "relieve", or its name has an
  apostrophe, with or without an s. It needn't follow at once, as in "for poor Gus", but the arm in
  "take over for a bit, Hilda" is only asked. Just before the lever, as in "Admirals signal", the
  apostrophe may be left out. "Take" with such a holder, and "lever" or a lever's name, is a relief.
- A relief that names no holder or lever is for the arm that has held on longest.
- When a relief is refused because its holder hasn't its lever, the head is told which lever that
  arm has, and who has the one that was named. The line's other wishes go ahead.

### Naps
- The arm puts down what it's holding, and drops off at once, even if it's busy or fresh. That takes
  the line's five minutes.
- An arm on a lever is relieved with nobody named. That's a job for the arm that takes over, and may
  be unfair to it.
- When a nap is refused, the head is told who's asleep, or why nobody will take the lever. The
  line's other wishes go ahead.
- A sleeping arm still talks. `arms` and each prompt say that it's asleep. So does its bid, for any
  job that it can reach.

### The timetable
- A line takes five minutes if any wish in it comes to something.
- A shift runs from 09:00 to noon, and on until the line and the doorstep are clear. It keeps its
  weekday even past midnight. The stove, the tea and the cat stand still overnight.
- A train whose bell is ignored for 40 minutes goes another way. One that's accepted waits for ever.
- A visitor waits 25 minutes, and the gap before the next counts from when it has gone. The
  postwoman brings two shrimps, and Mrs Tench one.

### Each day's trouble
- A trouble is announced with its rule before the day's first prompt, and lasts for that whole
  shift. It has a story in six scenes, one each half hour from 09:00 to 11:30. They change nothing,
  and are the same every week.
- Tuesday's frost counts for a job on a lever, botched or not, and for taking one over.
- A wait for the next visitor that runs overnight, into or out of Wednesday, goes by the new day's
  rule.
- In Thursday's fog, a train's levers must be held for all the extra time.
- At Friday's branch meeting, each arm is 1 less willing for each of its forgiven grievances that
  date from this week, up to 3. Its bids show this as "old scores". It counts wherever willingness
  does, but is no reason by itself to offer a trade.
- Saturday's Royal Train is offered after the usual gap, even after noon, and works as the fish
  train does. It may go by or go another way. It counts in the telegram, and earns 2 more marks if
  it's on time.

### The end of the week
- A shift earns 3 marks for EXEMPLARY, 2 for SATISFACTORY, 1 for COMPLAINTS and 0 for DISGRACEFUL.
- After Saturday's report the arms vote. One that's against recalls its oldest open grievance, or
  with none open, its latest of the week.
- The ending is CONFIRMED with enough marks and votes, RESPECTED BUT NOT LIKED with only the marks,
  LIKED BUT NOT RESPECTED with only the votes, and NEITHER USE NOR ORNAMENT with neither. The next
  week is on the same terms, with no marks yet. Quitting sooner brings no ending.
