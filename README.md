# Eight Arms, Eight Opinions

This is a comedy that you play in a terminal, a line at a time. You are the head of an octopus who
runs a country signal cabin. You type what needs doing, and your eight arms argue over who does it.
They volunteer, pass things along, trade chores and complain, and they remember every unfair
assignment. The game is to keep the trains moving without losing the goodwill of your own body.

You're on probation from Monday to Saturday, and need 16 marks from District Office and the votes of
six arms. Punctual trains and contented visitors earn the marks. An arm votes for you if it has no
open grievance, and has had at most two this week, forgiven or not. Each day after Monday has its
own trouble: frost, market day, fog, the branch meeting and the Royal Train. The week has one of
four endings, and then another week follows, until you quit.

## Your first train
Build the game and start it. The seed makes it play the same way each time, so leave that out when
you want a new game.

    stet build
    tmp/main --seed 1

Then type these five lines, one at a time:

    make tea
    answer the bell
    set the road
    wait
    wait

Beryl makes the tea, and the junction rings to offer you a train. Your second line gets this reply:

      You       Somebody answer the bell.
      Admiral   I could take command of the bell, if the lower deck can't cope.
      Clive     The man at the junction says I have a lovely wrist.
      Hilda     You're all wrist, Clive.
    Clive taps out the reply, and the train is accepted.

    The Atlantic express needs its levers held within 2 turns.
    [Monday 09:10] To do: close the gates; pull the signal.

`set the road` has both of those levers pulled. Gus and Admiral hold them while you wait, and the
last reply ends like this:

    The Atlantic express is through, on time. The levers go back.

    [Monday 09:25] To do: log the train.

## How to play
Each turn ends with a list of what needs doing. Type any of it, in those words or your own. You can
put several wishes in a line, as in `answer the bell and feed the cat`, and `help` lists every kind.

The keenest arm isn't always any good at the job. You can ask for another, as in
`Hilda, close the gates`, or give an order, as in `Gus must stoke the stove`. An order gets results
at the price of a grudge, for which you can make amends with `sorry, Gus`.

"Rest", "nap" or "sleep" with a name, as in `Gus, rest`, sends that arm for a nap. It does no job
for half an hour, and then wakes with no tiredness, even if you've had no tea. Only one arm sleeps
at a time, and one that's on a lever has to hand it over first.

`why` shows how the last jobs were settled. An arm's name shows what it can reach, what it likes and
what it holds against you. `week` shows today's trouble, your marks and how each arm would vote.

### What the arms understand
The arms go by key words, and don't understand every wording, so keep each wish short. Other words,
misspelt names among them, are passed over. Each part of a line, between one "and", "then" or
punctuation mark and the next, is taken as just one wish. "Now" makes a name an order, as "must"
does. A nap and a job in one part are unclear. If any part of a line is unclear, none of it is done.

### Questions
A question takes no time and is never carried out: it's answered, or else the line is unclear. A
sentence is a question, past any "and" or "then", if it ends in a question mark or opens with:
- who, why, explain, what, how, when, where or which, apart from "what about" and "how about"
- is, are, was, were, does, did, has or should
- "do" or "have" and then I, we or you, or "am I", "tell me" or "show me"

A question mark alone doesn't make a question of a request, such as
`Gus, would you stoke the stove?` After any form of address, a request opens with "please", "how
about" or "what about", or with can, could, would or will and then you, someone, somebody, anyone,
anybody, "I have" or a name.

### Quitting
To stop, type `quit`, `exit`, `bye` or `goodbye` on a line by itself. Capitals, spaces and a closing
full stop or exclamation mark make no difference. Nothing is saved.

## What is proved
Stet's compiler proves that the rules below hold in every game. The proofs don't cover how your line
is read, how its wish is put to the arms, or the words that are printed. They count turns, and take
each as five minutes. They leave out a job that can't be done now, such as tea on a cold stove,
since that's never put to the arms. None of them relies on a check as the game runs, but it isn't
proved that the game never panics.

**Your line.** Only a line that's read as a one-word quit ends the game. A part that's read as a
question is never taken for a wish. A line that's read as unclear, or as nothing but questions,
changes nothing in the cabin and takes no time.

**Holding things.** An arm holds one thing at a time, and nothing is in two arms at once. An arm
takes hold only when it's empty, either from an arm that it can meet, or within its reach when
nobody else has the thing.

**Levers and trains.** Once a lever is pulled, some arm holds it until a train has gone by. A train
goes by only while its levers are held, and once it has any token that it needs. A handover begins
only if an arm will take the lever, and ends with the lever in that arm. A relief that names a lever
or its holder moves no other lever. If it names both and they don't match, it moves nothing and
takes no time.

**Who gets a job.** The most willing arm in the running takes the job, though it may botch it, and
the job is refused only if none is willing. A lever is taken over in the same way, by an arm that
has none. An arm is out of the running just when it can't reach, is asleep or busy, or has a lever
that no other arm will take. Given how an arm feels, its willingness adds up as NOTES.md says. When
tea can be made but the kettle is empty, the filling is put to the arms first, and a name counts for
that just when no arm would fill it unasked.

**Being told why.** When nobody takes a job or a lever, each arm's true bid is reported. The advice
picks the arm that's nearest to willing with nobody named, and that arm obeys an order if nothing
has changed since. It picks none only if no order would work.

**Grievances.** Nothing that you type drops or rewrites a grievance, and whatever the arms find
unfair about a job or a handover is remembered. An apology leaves a sulking arm with one fewer open
grievance, unless the turn's one kindness is used up or the arm accepted an apology less than an
hour ago. Forgiving a grievance makes an arm more willing, even on Friday.

**Orders.** On any day, some arm takes a job if you order one that can reach it, is awake and not
busy, and has no lever and no open grievance, whatever its tiredness and old scores. An order to set
the road covers only the first lever. The levers never tie up every arm that can reach a place,
though the one that's left may be asleep.

**Naps.** At most one arm is asleep, and only because it was sent. It does no job, takes over no
lever and is never left holding anything. A nap is refused just when an arm is asleep already or
nobody will take this one's lever, and then nothing moves and no time passes. It ends after just
half an hour, or with the shift if that's sooner, and leaves the arm with no tiredness.

**The week.** Each week is judged exactly once, as Saturday's shift ends, on the marks of its own
six shifts. A shift's marks follow from its telegram, and from whether its record has the Royal
Train on time. The votes follow the rule at the top of this page, in `week` too, and an arm that's
against you recalls a grievance that did lose you its vote. The ending goes by whether you have 16
marks, and whether you have six votes.

**Each day's trouble.** On Tuesday alone, a job that's counted as lever work adds 2 more tiredness,
up to 12. On Wednesday alone, the gap between visitors is set at 10 minutes and not 20. On Thursday
alone, a train in sight needs 20 more minutes, which aren't lateness. On Friday alone, old scores
count. A train that's offered is the Royal Train just when it's Saturday, 11:00 or later, and the
shift's record has none yet. Saturday's shift doesn't end until it has one and the line is clear.

## What is only tested
The rest of the game is only tested. That includes these parts, which the proofs stop short of:
- Tests check how a line is read, and that your wish reaches the arms with the name, the order and
  the lever that you gave. They check that the game stops when the input does.
- They check the words that are printed, including the clock, the stories, the answers to questions
  and the rest of the advice, and that typing the advised words gives that order.
- They check when an arm becomes busy, tired, cheered or rested without sleeping, which jobs count
  as lever work, and when a job is botched or traded or a promise made.
- They check which assignments are unfair, that half an hour on a lever is counted, that no
  grievance arises without cause, and that each stays open until you make amends.
- They check that a thing can always be passed along, and that it goes round a feud.
- They check that a nap isn't a job or a kindness, isn't unfair to the sleeper, and leaves its
  promise and its open grievances alone, and that a sleeper still passes things and takes
  kindnesses.
- They check that a train does go by once its road is clear, and how late it is, and that visitors
  and the Royal Train do come. They check the housekeeping, what visitors want, each shift's record,
  and which telegram that earns.
- They check that each turn allows a new kindness, that apologies and orders get each kind of train
  through a general strike on each day, and that a week can be won.

## Changing the game
NOTES.md has the rest of the rules, and the dialogue is plain text in src/script/. `stet prove`
checks the proofs, and `stet test --scripts` runs the tests. Some of those play whole games, and
compare each step with src/model.tests, which works the rules out for itself.
