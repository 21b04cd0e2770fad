[forgives]
Admiral: Handsomely said. We'll say no more about it, except at dinners.
Admiral: I accept your surrender.
Beryl: Oh, I'd forgotten all about it. Twenty to, wasn't it, and raining.
Beryl: Well. That's all I wanted. That, and for you to feel dreadful.
Clive: I shall move it from Pending to Closed. I keep Closed by the bed.
Clive: Apology received, and found to be in order.
Dot: That's all right! Oh, that's better. It was making my end ache.
Eustace: Oh. Now what will I think about?
Fenella: Again, but with more of a catch in the voice. No, no. I forgive you.
Fenella: Come here, you monstrous great bag. All is forgiven.
Gus: Yeah, go on. It was a lot of effort, minding.
Hilda: The membership accepts, by one vote to none.
Hilda: That's a climb-down, and I shall be reporting it as one.

[blameless]
Admiral: Never apologise. It unsettles the crew.
Beryl: What for? What have you done?
Clive: I have nothing on file. Should I have?
Dot: I'm sorry too! What did we do?
Eustace: So am I. In general.
Fenella: Save it, darling. You'll need it.
Gus: Did I miss something? Good.
Hilda: I'll hold that on account.

[too_soon]
Admiral: One salute an hour is all that protocol allows.
Beryl: You said that last time. It's easy, saying things.
Clive: Your previous apology is still being processed.
Dot: You've used that one!
Eustace: Don't. I haven't got over the last one.
Fenella: It was moving the first time. Now it's a matinee.
Gus: Still digesting the last one.
Hilda: Words are cheap. What's your offer in shrimp?

[thanked]
Admiral: One does one's duty. Is there a ribbon with that?
Admiral: It was a team effort, and I was the team.
Beryl: Oh, get on with you. Oh, now I've gone pink.
Beryl: Well, it's nice to be noticed. I wouldn't know, but it's nice.
Clive: I... thank you. I have something in my sucker.
Dot: I'm going to do EVERYTHING now.
Eustace: What's this warm feeling? I hope it isn't the stove.
Fenella: I'd like to thank the other seven, without whom it would have been quicker.
Gus: Careful. You'll have me doing it again.
Hilda: Gratitude is no substitute for conditions. But go on.

[suspicious]
Admiral: I accept no honours that I haven't earned. Lately.
Beryl: What are you after?
Clive: With reference to what?
Dot: You're welcome! I didn't do anything!
Eustace: That's what they say just before they let you go.
Fenella: For simply being? Yes, people do. But I prefer it for a performance.
Gus: At last, some recognition for not doing things.
Hilda: Don't try to butter me. I know what goes with butter.

[eats]
Admiral: Prize money! Splice the mainbrace.
Beryl: Oh, I couldn't. Well, just the head. And the rest.
Clive: I shall have to declare this.
Dot: A WHOLE one? It's nearly as big as me!
Eustace: Poor little thing. Delicious.
Fenella: For me? And I've nothing to put it in. Oh, wait.
Gus: Could someone move it a bit nearer?
Hilda: This is a transparent bribe. I can see its insides. Give it here.
