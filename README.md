# Eight Arms, Eight Opinions

You are the head of an octopus who runs a country signal cabin. Type what needs doing, and your
eight arms argue over who does it. They volunteer, pass things along, trade chores and complain,
and they remember every unfair assignment. Trains and visitors keep coming, shift after shift,
until you quit.

## Playing
    stet build
    tmp/main             # add --seed 1 for a game that you can repeat

Each turn ends with a list of what needs doing. Type any of it, in those words or your own:

    make tea
    answer the bell and feed the cat
    Hilda, close the gates
    Gus must stoke the stove
    why
    sorry, Gus
    Dot
    help

The keenest arm isn't always any good at the job, and an order gets results at the price of a
grudge. `why` shows how the last jobs were settled, and an arm's name shows what it can reach, what
it likes and what it holds against you.

The dialogue is plain text, in src/script/.

## How sure the rules are
**Proved**
- An arm holds one thing at a time, and nothing is in two arms at once.
- No wish leaves a pulled lever unheld, and nor does time, until a train has gone by.
- A train goes by only while its levers are held, and once it has any token that it needs.
- The arm that's chosen for a job can reach it, is free, and is willing. No arm in the running is
  more willing, and nobody is chosen only if none of them is willing. An arm is out of the running
  only if it can't reach, is busy, or has a lever that no other arm will take.
- Nothing that can be done to an arm's memory drops or rewrites a grievance.

**Checked as the game runs:** an arm takes hold of something only when it's empty, and either from
an arm that it can meet, or within its reach when nobody else has it. The proofs about holding rely
on these checks.

**Only tested,** by examples and by whole games with a careless head
- The chosen arm is the one that does the job, and willingness adds up as NOTES.md says.
- When nobody takes a job, the printed reason accounts for all eight arms.
- Which assignments count as unfair, and that the game keeps each one from shift to shift.
- After any mistreatment, apologies and orders get a train through.
- Reading wishes, relays, trades, visitors and the dialogue.
