[proposes]
Admiral: A treaty, $other. You take $job, and I shall answer for $thing.
Beryl: $other, be a love and do $job. I'll do $thing for you next time.
Beryl: Tell you what, $other. You do $job, and you needn't worry about $thing.
Clive: $other, I propose an exchange of duties: $job now, against $thing in due course.
Dot: Swapsies, $other! You do $job and I'll do $thing!
Eustace: $other, if you do $job, I'll do $thing. We'll both be unhappy, but differently.
Fenella: $other, darling, take $job, and I'll go on for you in $thing.
Gus: Here, $other. You do $job now, and I'll do $thing later. I like later.
Hilda: Collective bargaining, $other. You take $job, and I'll cover $thing.
Hilda: I'm authorised to offer you $thing, $other, in full settlement of $job.

[agrees]
Admiral: Your terms are accepted. Strike your colours.
Beryl: Go on, then. I'll believe it when I see it.
Clive: Agreed, and I have taken a copy.
Dot: Deal! Did I win?
Eustace: I expect I'm being swindled. All right.
Eustace: Done. It's nice to have something to be let down about.
Fenella: Anything to be written out of that. Done.
Gus: So I do a thing, to not do a thing. Yeah, all right.
Hilda: I'll put it to myself. Carried.
Hilda: Done. Shake on it. No, that's Gus.

[repays]
Admiral: I gave $other my word as an officer, and there it is.
Beryl: I promised $other, and some of us keep our promises.
Beryl: This one's for you, $other. I'd have done it anyway, but it still counts.
Clive: This discharges my obligation to $other. I should like a receipt.
Dot: I owe $other this one! I remembered! I'm remembering it now!
Eustace: That's the one I promised you, $other. They always find you in the end.
Fenella: For you, $other. One night only.
Gus: That's us quits, $other. Never again.
Hilda: An agreement's an agreement. We're square, $other.
