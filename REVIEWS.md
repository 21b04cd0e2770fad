# Reviews
The bugs in both of these reviews are fixed, and the owner has settled their questions. NOTES.md has
the rules as they are today.

## 2027-01-09, of e9aef12
I read the code and the claims, and then tried the built game:
- about 140 ways of wording naps, reliefs, questions and refusals
- 400 random games (280,000 lines, 600 weeks, 18,000 naps). From the printed text alone, I checked
  who's asleep and for how long, who has each lever as a train goes by, and that each of 17,000
  advised orders was taken. Nothing was wrong, and nothing panicked.
- the game's own output as its input, odd seeds, CRLF, no last newline, and lines of up to 2 MB

All the bugs that I found are in how a line is understood. Each input is for `--seed 1`, and " / "
separates its lines.

### Bugs, worst first
1. **A line that isn't a wish to quit ends the game, and the week is lost.**
   - Input: `Will I lose my marks if I quit?` So do `Can I save before I quit?`,
     `So what happens if I quit?`, `Gus, quit sulking` and `say goodbye to the driver`.
   - Right: nothing is done, and the game goes on. NOTES.md says that a question is never carried
     out, and the last two are said to the arms. Nothing is saved, so there's no way back.
   - Did: printed a blank line and exited with 0. I also saw this on a Friday, 200 lines in.

2. **Other questions are carried out too,** though NOTES.md says that one never is.
   - Input: `wait` / `Gus, have you stoked the stove?`, or `Gus, do you like stoking the stove?`
     - Right: it's answered or counts as unclear, and it's still 09:05.
     - Did: Gus stoked the stove and got a grievance, which loses his vote until it's settled. It's
       09:10. After the same `wait`, `Am I meant to answer the bell?` answers it, and
       `Have you had a nap, Gus?` puts him to sleep for half an hour.
   - Input: `wait` / `who would answer the bell and make tea?`
     - Right: bids are shown or the line is unclear, and it's still 09:05. `help` offers this kind of
       question, and says that questions take no time.
     - Did: showed the bids for the bell, and then Beryl filled the kettle and made the tea. It's
       09:10. `why did Beryl fill the kettle and make the tea?` makes tea as well.

3. **A relief moves the lever of an arm that wasn't named.**
   - Input: `make tea` / `answer the bell` / `set the road`, so that Gus has the gates and Admiral
     the signal. Then `take over Gus' lever`, or `take over for Gus`.
   - Right: Gus is relieved of the gates, as he is by `take over Gus's lever`, or else the line is
     unclear. By rule 9, a relief never moves any lever but the one that was named.
   - Did: printed "Gus, would you take the signal lever from Admiral?", and Fenella took the signal.
     Gus still has the gates, and five minutes have gone. `take over Gus' signal` does the same,
     where NOTES.md has it refused.

4. **A wish for a job not to be done gets it done.**
   - Input: `wait` / `Gus, leave the stove alone`, or `Gus, quit stoking the stove`.
   - Right: it counts as unclear and nothing is done, as NOTES.md says of such a wish.
   - Did: Gus stoked the stove and got a grievance. After the same `wait`, `avoid the bell`
     answers it.

### For the owner to decide
These follow the rules as they're written, but could hurt a player. I saw each of them.
- Should `quit` ask first? Nothing is saved, and a week is over 200 lines of play.
- Should a wish for a nap win over a key word for a job? The ticket says that it doesn't.
  - `wait` / `Gus, sleep by the stove` has him stoke it, with a grievance.
  - After five waits, `Gus, take a cat nap` has him feed the cat, and Eustace gets a grievance.
  - With a train accepted, `Gus, nap until the train comes` sets the road, with Gus on the gates.
  - `let Gus go to sleep` is a relief, as NOTES.md asks about. He hands over any lever and stays
    awake. If he has none, you're told "Whoever you mean isn't holding a lever."
- Should "rest" in its other sense be a nap? `Beryl, make tea and let Gus do the rest` puts Gus to
  sleep, and nothing can wake him for half an hour.
- Should a nap break a promise? Nothing warns that the sleeper owes a chore. With `--seed 4`:
  `make tea` / `answer the bell` / `set the road` / `wait` / `wait` / `log the train` /
  `answer the bell; show the register` / `set the road` / `wait` / `hold out the token` /
  `log the train; wave the flag` / `answer the bell; stoke the stove` / `Beryl, nap; set the road` /
  `make tea`. Eustace gets a grievance for "Beryl's broken promise about the kettle".
- Should a line with the key words of two jobs be unclear? `fill in the register` and
  `mop up the water` fill the kettle, and `accept the parcel` answers the bell if it's ringing.
  Each takes the turn.
- Should `relieve Gus and Admiral` relieve both, or be unclear? With both on levers, it asks Admiral
  to take Gus's, and only Gus is relieved.
- Should `who would make tea?` allow for an empty kettle? After `wait` /
  `Beryl must stoke the stove` / `wait` / `wait` / `feed the cat` / `wait` /
  `Beryl must answer the door`, it says that Beryl is the most willing. `make tea` then gets "Nobody
  will fill the kettle".
- Should it matter how late a train is? I accepted Monday's first train and kept it waiting until
  noon, so that no other came, and saw to the visitors. It was 165 minutes late, and the shift was
  SATISFACTORY, for 2 marks.

I don't count this as a bug, since no player would type it: one line of `I insist. ` 200,000 times
over takes 74 s, and 20,000 times takes 0.9 s. The other long lines took under a second.

## 2027-01-09, a second look, of 65a1065
The code is the same as in the review above, so its four bugs stand. I looked where it didn't:
- 1,200 games (840,000 lines, 1,900 weeks), each line chosen in answer to the prompt. From the
  printed text alone, I checked apologies, thanks, the shrimp jar, half an hour on a lever, the
  visitors' times, each shift's record, marks, votes and endings. After each line I checked `week`,
  `arms`, `look` and the sums in `why`. Nothing was wrong, and nothing panicked. None of these weeks
  had six votes. A week of `wait` gave LIKED BUT NOT RESPECTED, but I never saw CONFIRMED.
- about 60 lines, mostly of kindnesses, and of which arm a name is taken for
- a real terminal, Ctrl-D, bytes that aren't text, and input that's closed or a folder

These bugs too are in how a line is understood. Each input is for `--seed 1`, and " / " separates
its lines.

### Bugs, worst first
1. **Of two arms that are thanked, the second is given the next job instead.**
   - Input: `wait` / `answer the bell` / `thank Clive and Gus, then stoke the stove`. The last line
     can also be `Thank you, Clive and Gus. Stoke the stove.` or
     `sorry, Clive and Gus; stoke the stove`.
   - Right: Gus wasn't named for the stove, so he isn't asked. With its wishes the other way round,
     the line gets "One arm to a wish, please", and nothing is done.
   - Did: printed "Gus, would you stoke the stove?" He stoked it and got a grievance, which loses
     his vote until it's settled. He had no thanks or apology.

2. **A relief that says just "the lever" pulls another lever.**
   - Input: `make tea` / `answer the bell` / `close the gates`, so that Gus has the gates. Then
     `take the lever from Gus`, or `take Gus's lever`.
   - Right: Gus is relieved, as he is by `take the gate lever from Gus` and `take over Gus's lever`,
     or else the line is unclear. By rule 9, a relief never moves any lever but the one named.
   - Did: Admiral pulled the signal, Gus kept the gates, and five minutes went.
     `somebody must take the lever from Gus` orders Gus on to the signal, and gives Admiral a
     grievance. If the road is set already, `take the lever from Gus` gets "That's in hand already",
     which sounds like a yes, and Gus stays on.

3. **An arm that's ruled out is the one that's asked.**
   - Input: `wait` / `someone other than Gus stoke the stove`. The last line can also be
     `someone but Gus stoke the stove` or `someone stoke the stove instead of Gus`.
   - Right: it's unclear and nothing is done, as with `anyone but Gus stoke the stove`, or at least
     Gus isn't asked.
   - Did: printed "Gus, would you stoke the stove?" He stoked it and got a grievance.

### More inputs for the first review's bugs
- Its bug 1: `help quit` ends the game.
- Its bug 2: after `wait`, `tell me about the stove` gets it stoked. After six waits,
  `show me the week` shows the Inspector the register.
- Its bug 3: `make tea` / `answer the bell` / `close the gates` / `pull the signal` /
  `take over Admiral's job` relieves Gus, and not Admiral.
- Its bug 4: after `wait`, `do nothing about the bell` answers it, and `put the fire out` stokes it.

### For the owner to decide
These follow the rules as they're written, but could hurt a player. I saw each of them.
- Should "now" make an order wherever it comes? After `wait`,
  `Now, Beryl, would you please stoke the stove?` is an order, and gives her a grievance. Without
  "Now," she does it and has none. Neither `help` nor README.md says that "now" does this.
- Should a key word for a kindness win over one for a job, without a word?
  - After five waits, `Eustace, give the cat a treat` has Eustace eat one of the two shrimps.
  - After `wait` / `Gus must stoke the stove`, `sorry Gus but you must answer the bell` and
    `bribe Gus to answer the bell` take the turn for the kindness, and the bell isn't answered.
- Should a misspelt name be unclear? `Eustice must stoke the stove` is put to the arms with no name
  and no order. With Gus on the gates longer than Admiral on the signal, `relieve Admrial` relieves
  Gus.
- Should "let" and "go" make a relief when it's the train that's to go? With just the gates held,
  `pull the signal to let the train go` gets "Whoever you mean isn't holding a lever." With the road
  set, `let the train go past the signal` has Fenella take the signal from Admiral.
