# Eight Arms, Eight Opinions

You are the head of an octopus who runs a country signal cabin. Type what needs doing, and your
eight arms argue over who does it. They volunteer, pass things along, trade chores and complain,
and they remember every unfair assignment.

You're on probation until Saturday, and need 16 marks from District Office and the votes of six
arms. Each day after Monday has its own trouble: frost, market day, fog, the branch meeting and the
Royal Train. The week has one of four endings, and then another week follows, until you quit.

## Playing
    stet build
    tmp/main             # add --seed 1 for a game that you can repeat

Each turn ends with a list of what needs doing. Type any of it, in those words or your own. The arms
go by key words, so keep each wish short:

    make tea
    answer the bell and feed the cat
    Hilda, close the gates
    Gus must stoke the stove
    why
    sorry, Gus
    Gus, rest
    Dot
    week
    help

They don't understand every wording. Other words, misspelt names among them, are passed over. Each
part of a line, between one "and", "then" or punctuation mark and the next, is taken as just one
wish. "Now" makes a name an order, as "must" does. If any part of a line is unclear, none of it is
done.

The keenest arm isn't always any good at the job, and an order gets results at the price of a
grudge. `why` shows how the last jobs were settled, and an arm's name shows what it can reach, what
it likes and what it holds against you. `week` shows today's trouble, your marks and how each arm
would vote.

"Rest", "nap" or "sleep" with a name sends that arm for a nap. It does no job for half an hour, and
then wakes with no tiredness, even if you've had no tea. Only one arm sleeps at a time, and one
that's on a lever has to hand it over first. A nap and a job in one part of a line are unclear.

A question takes no time and is never carried out: it's answered, or else the line is unclear. A
sentence is a question, past any "and" or "then", if it ends in a question mark or opens with:
- who, why, explain, what, how, when, where or which, apart from "what about" and "how about"
- is, are, was, were, does, did, has or should
- "do" or "have" and then I, we or you, or "am I", "tell me" or "show me"

A question mark alone doesn't make a question of a request, such as `Gus, would you stoke the stove?`
After any form of address, a request opens with "please", "how about" or "what about", or with can,
could, would or will and then you, someone, somebody, anyone, anybody, "I have" or a name.

To stop, type `quit`, `exit`, `bye` or `goodbye` on a line by itself. Capitals, spaces and a closing
full stop or exclamation mark make no difference. Nothing is saved.

The dialogue is plain text, in src/script/.

## How sure the rules are
Each rule is proved as far as it says here, and the rest of it is only tested. In every rule, these
parts are only tested:
- Understanding your line: whether it's a wish, a question or `quit`, and which job, arm and lever
  it names.
- Putting your wish to the arms, with the name or the order that you gave. A job that can't be done
  now, such as tea on a cold stove, is never put to them, and the rules below leave it out.
- The words that are printed, and the clock. The proofs count turns, and take each as five minutes.

**Quitting, questions and unclear lines**
- Proved: no line ends the game unless it's read as a one-word quit, whatever comes of it.
- Proved: a part of a line that's read as a question is never taken for a wish. A line that's read
  as unclear, or as nothing but questions, changes nothing in the cabin and takes no time.
- Only tested: which lines are read in those ways, and that the game stops with the input.

**Holding things**
- Proved: an arm holds one thing at a time, and nothing is in two arms at once. An arm takes hold
  only when it's empty, and either from an arm that it can meet, or within its reach when nobody
  else has the thing.
- Only tested: there's always a route by which to pass a thing, and it goes round a feud.

**Levers and trains**
- Proved: once a lever is pulled, some arm holds it until a train has gone by. A handover is begun
  only if an arm will take the lever, and ends with the lever in that arm.
- Proved: a train goes by only while its levers are held, and once it has any token that it needs.
- Proved: a relief that names a lever, or its holder, moves no other lever. If it names both, and
  that arm hasn't that lever, it moves nothing and takes no time.
- Only tested: a relief does ask for the lever that it names, a train does go by once its road is
  clear, and how late it is.

**Who gets a job**
- Proved: the most willing arm in the running takes the job, though it may botch it. The job is
  refused only if none of them is willing. A lever is taken over in the same way, by an arm that has
  none.
- Proved: an arm is out of the running just when it can't reach, is asleep or busy, or has a lever
  that no other arm will take.
- Proved: willingness adds up as NOTES.md says, given how the arm feels.
- Only tested: when an arm becomes busy, tired, cheered or rested without sleeping, and when a trade
  is offered or a promise made.

**Being told why**
- Proved: when nobody takes a job or a lever, the game reports each arm's true bid: how willing it
  is, or why it's out of the running.
- Proved: the advice picks the arm that's nearest to willing with nobody named, and that arm obeys
  an order if nothing has changed since. It picks no arm only if no order would work.
- Only tested: that typing the advised words gives that order, the advice on rest, naps and
  apologies, and the answers to `why` and the other questions.

**Grievances**
- Proved: nothing that's typed drops or rewrites a grievance, for as long as the program runs.
  Whatever the arms find unfair about a job or a handover is remembered.
- Only tested: which assignments they find unfair, that half an hour on a lever is counted, that no
  grievance arises without cause, and that each stays open until you make amends.

**Getting the train through**
- Proved: an apology leaves a sulking arm with one fewer open grievance, unless the turn's one
  kindness is used up, or the arm accepted an apology less than an hour ago.
- Proved: some arm takes the job if you order one that can reach it, is awake and not busy, and has
  no lever and no open grievance. That holds on any day, whatever its tiredness and old scores. An
  order to set the road covers only the first lever.
- Proved: forgiving a grievance makes an arm more willing, even on Friday.
- Proved: when tea can be made but the kettle is empty, the filling is put to the arms first. A name
  counts for it just when no arm would fill it unasked.
- Proved: the levers never tie up every arm that can reach a place, though the one that's left may
  be asleep.
- Only tested: each turn allows a new kindness, and all this is enough to get each kind of train
  through a general strike, on each day.

**Naps**
- Proved: a sleeping arm does no job, takes over no lever, and is never left holding anything. The
  game has room for just one nap, so two arms can't be asleep.
- Proved: an arm drops off only if it's sent. A nap is refused just when an arm is asleep already,
  or nobody will take over this one's lever. A refusal moves nothing and takes no time.
- Proved: a nap ends after half an hour, or with the shift if that's sooner, and at no other time.
  The arm then has no tiredness.
- Only tested: a nap isn't a job or a kindness, isn't unfair to the sleeper, and leaves its promise
  and its open grievances alone. So are passing things and taking kindnesses while asleep.

**The week**
- Proved: each week is judged exactly once, as Saturday's shift ends, on the marks of its own six
  shifts. A shift's marks follow from its telegram, and from whether its record has the Royal Train
  on time.
- Proved: on Saturday and in `week`, an arm is for you just when it has no open grievance, and at
  most two from this week. One that's against recalls a grievance that did lose you its vote.
- Proved: the ending goes by whether you have 16 marks, and whether you have six votes.
- Only tested: a shift's record of trains and visitors, which telegram that earns, and that a week
  can be won.

**Each day's trouble**
- Proved: a job that's counted as lever work adds 2 more tiredness on Tuesday alone, still up to 12.
  Old scores count on Friday alone.
- Proved: on Thursday alone, a train that's in sight needs 20 more minutes, which aren't counted as
  lateness. On Wednesday alone, the gap between visitors is set at 10 minutes and not 20.
- Proved: a train that's offered is the Royal Train just when it's Saturday, 11:00 or later, and the
  shift's record has no Royal Train yet. Saturday's shift doesn't end until it has one and the line
  is clear.
- Only tested: pulling a lever or taking one over is counted as lever work, the next visitor does
  come after that gap, the Royal Train does come and is recorded, and the stories are told.

The tests play whole games with careless, easygoing and drowsy heads. After each wish they compare
the bids, tiredness, naps, promises, grievances and timings with src/model.tests, which works them
out from NOTES.md. Botching, what visitors want and housekeeping are only tested too. No rule relies
on a check as the game runs, but it isn't proved that the game never panics.
