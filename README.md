# Eight Arms, Eight Opinions

You are the head of an octopus who runs a country signal cabin. Type what needs doing, and your
eight arms argue over who does it. They volunteer, pass things along, trade chores and complain,
and they remember every unfair assignment. Trains and visitors keep coming, shift after shift,
until you quit.

## Playing
    stet build
    tmp/main             # add --seed 1 for a game that you can repeat

Each turn ends with a list of what needs doing. Type any of it, in those words or your own. The arms
go by key words, so keep each wish short:

    make tea
    answer the bell and feed the cat
    Hilda, close the gates
    Gus must stoke the stove
    why
    sorry, Gus
    Dot
    help

The keenest arm isn't always any good at the job, and an order gets results at the price of a
grudge. `why` shows how the last jobs were settled, and an arm's name shows what it can reach, what
it likes and what it holds against you.

The dialogue is plain text, in src/script/.

## How sure the rules are
Each rule is proved as far as it says here, and the rest of it is only tested. That the game acts
on a wish at all, and takes it for the right job, is only tested.

**Holding things**
- Proved: an arm holds one thing at a time, and nothing is in two arms at once. An arm takes hold
  only when it's empty, and either from an arm that it can meet, or within its reach when nobody
  else has the thing.
- Only tested: there's always a route by which to pass a thing, and it goes round a feud.

**Levers and trains**
- Proved: no wish leaves a pulled lever unheld, and nor does time, until a train has gone by. A
  handover is begun only if an arm will take the lever, and ends with the lever in that arm.
- Proved: a train goes by only while its levers are held, and once it has any token that it needs.
- Proved: a relief that names a lever moves no other. If it also names an arm that hasn't that
  lever, it moves nothing and takes no time.
- Only tested: a train does go by once its road is clear, and how late it is. So is finding the
  holder and the lever in your words, and what you're told when they don't match.

**Who gets a job**
- Proved: a job that's put to the arms is done or botched by the most willing arm in the running,
  and by nobody only if none of them is willing. An arm is out of the running just when it can't
  reach, is busy, or has a lever that no other arm will take. A lever is taken over in the same way,
  among the arms that have none.
- Proved: willingness adds up as NOTES.md says, given how the arm feels.
- Only tested: when an arm becomes busy, tired, rested or cheered, and when a trade is offered or a
  promise made.

**Being told why**
- Proved: when nobody takes a job or a lever, the report of the bids is called for, and each of the
  eight bids is the true one for its arm.
- Proved: the arm that the advice picks for an order is the nearest to willing with nobody named,
  and it takes the job or the lever if that order is put to the arms as they were. The advice picks
  none only if no order would be taken.
- Only tested: the words that are printed for those bids and that order, that typing them gives the
  order, the advice on rest and apologies, and the answers to `why` and the other questions.

**Grievances**
- Proved: nothing that's typed drops or rewrites a grievance, for as long as the program runs.
  Whatever the arms find unfair about a job or a handover is remembered.
- Only tested: which assignments they find unfair, that half an hour on a lever is counted, and
  that a grievance stays open until you make amends.

**Getting the train through**
- Proved: as a turn's one kindness, an apology leaves an arm that has open grievances with one
  fewer, if an hour or a night has passed since that arm accepted the last.
- Proved: however tired the arms are, a job that's put to them is taken if it's ordered of an arm
  that can reach it, isn't busy, and has no lever and no open grievance. An order to set the
  road covers only the first lever.
- Proved: when tea can be made but the kettle is empty, the filling is put to the arms first. A name
  counts for it just when no arm would fill it unasked.
- Proved: the levers never tie up every arm that can reach a place.
- Only tested: these are enough to get each kind of train through a general strike.

The tests play whole games with a careless head and an easygoing one. After each wish they compare
the bids, tiredness, promises and grievances with src/model.tests, which works them out from
NOTES.md. Reading wishes, botching, visitors, housekeeping and the dialogue are only tested too. No
rule relies on a check as the game runs, but it isn't proved that the game never panics.
