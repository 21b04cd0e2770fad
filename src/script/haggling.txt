[offers]
Admiral: I could take command of $job, if the lower deck can't cope.
Admiral: The Navy stands ready. Some way back, but ready.
Admiral: I am prepared to be begged.
Beryl: I could fit it in, if nobody else is going to.
Beryl: I'll do it if I must. I was only going to have a little sit.
Clive: I am technically available.
Clive: I could do $job, on receipt of the proper form.
Dot: Is it my go? It could be my go!
Dot: I could do it! What is it?
Eustace: I could do $job. I don't say it would help.
Eustace: I'm here, if it comes to that. It usually comes to that.
Eustace: Put me down as a last resort.
Fenella: I might be persuaded to read for it.
Fenella: I'm between engagements, as it happens.
Gus: I could reach that. Just saying. Not offering.
Gus: I'll do it in a bit, if it's still there.
Gus: Anyone? Anyone at all? Take your time.
Hilda: I'm available, without prejudice to future negotiations.
Hilda: I'd consider $job, subject to a ballot.
Hilda: Do I hear any other nominations?

[accepts]
Admiral: Very well. I have $job. Carry on, everyone.
Admiral: Aye aye. Mark the time, Mr Clive.
Admiral: Action stations! No, only me.
Beryl: Give it here. It's quicker than watching.
Beryl: I'll do it. No, don't anybody get up.
Beryl: That'll be me, then.
Beryl: Eight of us, and it's always the same one.
Beryl: Shift over. No, the other over.
Beryl: I'm halfway there already. I always am.
  Fenella: Hark at Saint Beryl.
Clive: I shall attend to $job, in the correct order.
Clive: Received and understood, which is more than the others can say.
Dot: Got it! Got it! Nearly got it!
Dot: Yes! I'm helping! Everybody, I'm helping!
Eustace: All right. It's something to do until we die.
Eustace: I'll do $job. Don't thank me. You weren't going to.
Eustace: Might as well. I was only brooding.
Fenella: A small part, but I shall make it my own.
Fenella: Very well. What's my motivation? Never mind, I'll find it.
Fenella: Places, everyone.
Gus: Oh. Is that me? Right.
Gus: Yeah, all right. Most of me's over there anyway.
Gus: I'll do it, but I'm not getting up.
Hilda: Motion carried. I'll do it.
Hilda: I'll take $job, and I want it minuted.
Hilda: Right. Somebody's got to run this railway.
Hilda: Seconded, by me. I'll do it.
Hilda: Stand aside and let a worker through.

[gives_in]
Admiral: I'll do it. But this is how mutinies begin.
Admiral: Very well. I shall be writing to the Admiralty.
Beryl: No, no, I'll do it. I'm sure I'll be fine.
Beryl: I'll do it anyway, of course. You can put that on my headstone.
Clive: I comply, under Rule 12, Protest.
Dot: Oh, all right. But I'm shutting my eyes.
  Clive: They aren't your eyes.
Eustace: It's going to be me, isn't it? Yes. There it is.
Eustace: Go on, then. I wasn't enjoying myself anyway.
Fenella: I'll do it, but I want my name taken off the poster.
Fenella: Oh, very well. One has to eat.
Gus: Uuuuugh. Fine.
Gus: I'm doing it. This is what it looks like.
Hilda: I'll do it, but I'm working to rule.
Hilda: This once. It is not to be taken as a precedent.

[flattered]
Admiral: Mentioned in despatches! You may rely on me.
Admiral: Naturally you want your best arm on it.
Beryl: Well, since you ask so nicely.
Beryl: Oh, so you do know my name.
Clive: A properly addressed request. Let the others take note.
Dot: ME? It said me! Did everyone hear it say me?
Eustace: Me? You must have run out.
Fenella: Asked for by name! Oh, I couldn't. Give it here.
Gus: I was hoping you'd forgotten what I was called.
Hilda: As you've come through the proper channels, yes.

[obeys]
Admiral: Orders are orders. Even yours.
Admiral: Aye aye, sir. I say "sir".
Beryl: There's no call to shout. I'm attached.
Beryl: Well! I hope you're proud of that tone.
Clive: I shall want that in writing. I shall have to write it, but I shall want it.
Dot: All right! All right. I'm not crying, it's just sea.
Eustace: Ah, tyranny. I wondered when.
Fenella: I have been directed by brutes before. I outlived them.
Gus: All right, all right. Keep your mantle on.
Gus: Blimey. Who put you on top?
Hilda: Did you all hear that? The mask slips.
Hilda: Two thirds of the neurons in this body are in the workforce. Just you remember that.

[pipped]
Admiral: Passed over for $other! I have been in this body since the egg.
Admiral: I was about to volunteer. I was drawing breath.
Beryl: No, you go ahead, $other. I'll do it again properly afterwards.
Beryl: That's not how I'd do it. But I'll say nothing.
Clive: $other has not been passed out on $job. I merely mention it.
Clive: I can't watch. Somebody tell me when it's over.
Dot: Aww. I had my whole self up!
Dot: Can I do the next one? Can I hold $other while it's happening?
Eustace: The one thing I like. Well, that's about right.
Fenella: $other? For that part? How brave.
Fenella: Always the understudy.
Fenella: I'm thrilled for you, $other. Look how thrilled.
Fenella: They've gone with $other. They wanted someone plainer.
Fenella: No, I'm glad. It frees me up for better things.
Admiral: I shall be in my cabin. I am aware that this is the cabin.
Dot: It's always $other. It was $other that other time as well.
Clive: I shall be checking your work, $other. Recreationally.
Eustace: Give her my regards, $other. She won't want them.
Gus: I'd have done that. Funny feeling.
Gus: Nearly volunteered there. Close one.
Hilda: That's a demarcation issue, $other, and you know it.

[tired]
Admiral: I am in dry dock.
Admiral: It's the old wound. The one from the door.
Beryl: I would, only I can't feel my end.
Beryl: I've been on my suckers since nine o'clock.
Clive: I have exceeded my permitted hours. I have the figures here.
Dot: I'm not tired. I'm just lying down very fast.
Eustace: I've gone limp. Limper.
Fenella: I have given everything. There is nothing left but beauty.
Gus: Zzz.
Gus: Can't. I did a thing earlier.
Hilda: I'm on my statutory break.
Hilda: Eight hours for work, eight for rest, eight arms. It isn't complicated.

[too_far]
Admiral: That lies outside my territorial waters.
Beryl: From here? I'm an arm, dear, not a washing line.
Clive: If you consult the diagram, you will see that I stop well short.
Dot: Hnnnnng. Hnnnnnnnng! No. Ask me when I'm bigger.
Eustace: It's out of my reach. Most things are.
Fenella: Darling, it's simply not in my range.
Gus: Even I don't go that far. First good news all day.
Hilda: That's another branch's area.

[busy]
Admiral: I am already engaged with the enemy.
Beryl: I've only got the one of me!
Clive: Your wish is in a queue.
Dot: I'm still doing the last thing! It's going quite well!
Eustace: One disappointment at a time.
Fenella: I'm on, darling. I can't be on twice.
Gus: Two things? In a row?
Hilda: One arm, one job. People marched for that.

[tied]
Admiral: I do not leave $thing until I am relieved. I'll go down with it if need be.
Fenella: I can't just drop $thing, darling. It's in the middle of its big scene.
Gus: Love to. Holding $thing. Shame.
Hilda: Not until somebody takes $thing. Safety before output.
