# Eight Arms, Eight Opinions

You are the head of an octopus who runs a country signal cabin. Type what needs doing, and your
eight arms argue over who does it. They volunteer, pass things along, trade chores and complain,
and they remember every unfair assignment.

You're on probation until Saturday, and need 16 marks from District Office and the votes of six
arms. Each day after Monday has its own trouble: frost, market day, fog, the branch meeting and the
Royal Train. The week has one of four endings, and then another week follows, until you quit.

## Playing
    stet build
    tmp/main             # add --seed 1 for a game that you can repeat

Each turn ends with a list of what needs doing. Type any of it, in those words or your own. The arms
go by key words, so keep each wish short:

    make tea
    answer the bell and feed the cat
    Hilda, close the gates
    Gus must stoke the stove
    why
    sorry, Gus
    Gus, rest
    Dot
    week
    help

The keenest arm isn't always any good at the job, and an order gets results at the price of a
grudge. `why` shows how the last jobs were settled, and an arm's name shows what it can reach, what
it likes and what it holds against you. `week` shows today's trouble, your marks and how each arm
would vote.

"Rest", "nap" or "sleep" with a name sends that arm for a nap. It does no job for half an hour, and
then wakes with no tiredness, even if you've had no tea. Only one arm sleeps at a time, and one
that's on a lever has to hand it over first.

The dialogue is plain text, in src/script/.

## How sure the rules are
Each rule is proved as far as it says here, and the rest of it is only tested. That the game acts
on a wish at all, and takes it for the right job, is only tested.

**Holding things**
- Proved: an arm holds one thing at a time, and nothing is in two arms at once. An arm takes hold
  only when it's empty, and either from an arm that it can meet, or within its reach when nobody
  else has the thing.
- Only tested: there's always a route by which to pass a thing, and it goes round a feud.

**Levers and trains**
- Proved: no wish leaves a pulled lever unheld, and nor does time, until a train has gone by. A
  handover is begun only if an arm will take the lever, and ends with the lever in that arm.
- Proved: a train goes by only while its levers are held, and once it has any token that it needs.
- Proved: a relief that names a lever moves no other. If it also names an arm that hasn't that
  lever, it moves nothing and takes no time.
- Only tested: a train does go by once its road is clear, and how late it is. So is finding the
  holder and the lever in your words, and what you're told when they don't match.

**Who gets a job**
- Proved: a job that's put to the arms is done or botched by the most willing arm in the running,
  and by nobody only if none of them is willing. An arm is out of the running just when it can't
  reach, is asleep or busy, or has a lever that no other arm will take. A lever is taken over in the
  same way, among the arms that have none.
- Proved: willingness adds up as NOTES.md says, given how the arm feels.
- Only tested: when an arm becomes busy, tired, cheered or rested without sleeping, and when a trade
  is offered or a promise made.

**Being told why**
- Proved: when nobody takes a job or a lever, the report of the bids is called for, and each of the
  eight bids is the true one for its arm.
- Proved: the arm that the advice picks for an order is the nearest to willing with nobody named,
  and it takes the job or the lever if that order is put to the arms as they were. The advice picks
  none only if no order would be taken.
- Only tested: the words that are printed for those bids and that order, that typing them gives the
  order, the advice on rest, naps and apologies, and the answers to `why` and the other questions.

**Grievances**
- Proved: nothing that's typed drops or rewrites a grievance, for as long as the program runs.
  Whatever the arms find unfair about a job or a handover is remembered.
- Only tested: which assignments they find unfair, that half an hour on a lever is counted, and
  that a grievance stays open until you make amends.

**Getting the train through**
- Proved: as a turn's one kindness, an apology leaves an arm that has open grievances with one
  fewer, if an hour or a night has passed since that arm accepted the last.
- Proved: on any day, however tired the arms are and whatever their old scores, a job that's put to
  them is taken if it's ordered of an arm that can reach it, isn't asleep or busy, and has no lever
  and no open grievance. An order to set the road covers only the first lever.
- Proved: forgiving a grievance makes an arm more willing, even on Friday.
- Proved: when tea can be made but the kettle is empty, the filling is put to the arms first. A name
  counts for it just when no arm would fill it unasked.
- Proved: the levers never tie up every arm that can reach a place, though the one that's left may
  be asleep.
- Only tested: these are enough to get each kind of train through a general strike, on each day.

**Naps**
- Proved: a sleeping arm does no job, takes over no lever, and is never left holding anything. The
  game has room for just one nap, so two arms can't be asleep.
- Proved: an arm drops off only if it's sent. One that's sent does so unless an arm is asleep or
  nobody will take over its lever, and then nothing is moved and the wish takes no time.
- Proved: a nap ends after half an hour, or with the shift if that's sooner, and at no other time.
  The arm then has no tiredness.
- Only tested: a nap isn't a job or a kindness, isn't unfair to the sleeper, and leaves its promise
  and its open grievances alone. So are passing things and taking kindnesses while asleep, and what
  you're told about a nap.

**The week**
- Proved: each week is judged exactly once, as Saturday's shift ends, on the marks of its own six
  shifts. A shift's marks follow from its telegram, and from whether its record has the Royal Train
  on time.
- Proved: in that judgment, and in the reckoning that `week` reads, an arm is for you just when its
  grievances allow. The grievance that's picked for one that's against did lose you its vote.
- Proved: the ending that's picked goes by 16 marks and six votes.
- Only tested: a shift's record and its telegram, the words that are printed for the marks, the
  votes and the ending, and that a week can be won.

**Each day's trouble**
- Proved: a job on a lever adds 2 more tiredness on Tuesday alone, and old scores count on Friday
  alone.
- Proved: on Thursday alone, a train that's in sight needs 20 more minutes, which aren't counted as
  lateness. On Wednesday alone, the gap that's left between visitors is 10 minutes and not 20.
- Proved: a train that's offered is the Royal Train just when it's Saturday, 11:00 or later, and the
  shift's record has no Royal Train yet. Saturday's shift doesn't end until it has one and the line
  is clear.
- Only tested: noting when a visitor left, that the Royal Train does come and is recorded, the
  announcements and the stories.

The tests play whole games with careless, easygoing and drowsy heads. After each wish they compare
the bids, tiredness, naps, promises, grievances and timings with src/model.tests, which works them out
from NOTES.md. Reading wishes, botching, what visitors want, housekeeping and the dialogue are only
tested too. No rule relies on a check as the game runs, but it isn't proved that the game never
panics.
