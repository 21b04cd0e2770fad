[votes_for]
Admiral: I have served under worse. I have only served under you, but the point stands. Aye.
Admiral: The fleet is content. I have consulted it, and it is me. Aye.
Beryl: Oh, go on, then. I've only just got you how I like you.
Beryl: For. Somebody's got to look after it, and it won't be anybody else.
Clive: I have been through your file twice, and can find nothing. It's been a great disappointment. For.
Clive: In favour. I have put a cross, but it is meant affectionately.
Dot: YES! Can I vote twice? I've got lots of suckers!
Dot: I vote for the head! It's my favourite one!
Eustace: For. The next head would only be worse.
Eustace: I kept waiting for it to be dreadful. You can have my vote, but I feel let down.
Fenella: And the winner is... oh, I can't open it, I'm too moved. It's you, darling.
Fenella: For. You've been a marvellous supporting head.
Gus: For. Is that the one where I don't have to move?
Gus: Yeah, keep it. I've got used to the weight.
Hilda: The executive recommends acceptance. It is not to be mistaken for fondness.
Hilda: For. It's the best management we've had, and I shall go on fighting it.

[votes_unappeased]
Admiral: $thing, and no satisfaction offered. I am hoisting the black ball.
Beryl: $thing. One little word, that's all it would have taken. No, it's too late now. Against.
Clive: $thing. The file is open, and I cannot vote over the top of it. Against.
Dot: $thing, and you never made it better! So NO. Is that how you do it?
Eustace: $thing. I waited for you to make it right. I didn't hope, but I waited. Against.
Fenella: $thing, and not so much as a bunch of flowers. Thumbs down, if I had one.
Gus: $thing. Still not over it. Against, and look, I'm even lifting my end up.
Hilda: $thing. The dispute is official, and the block vote goes against.

[votes_fed_up]
Admiral: $thing. I forgave it. But a ship that's patched three times in a week is a raft. Nay.
Beryl: $thing. I've forgiven that, and the others. I've done nothing else all week. Against.
Clive: $thing. That file is closed, but I have had to buy a second cabinet. Against.
Dot: $thing! I know we made up. But we made up such a LOT. No.
Eustace: $thing. You were sorry. You're so often sorry. It's usually me. Against.
Fenella: $thing. I forgave you beautifully, but I can't do it eight shows a week. Against.
Gus: $thing. All that forgiving. It's been like having a job. Against.
Hilda: $thing. Settled, yes. But three's a pattern, and a pattern's a leaflet. Against.

[ending confirmed]
Admiral: Three cheers for the head! One for each heart!
  Beryl: Hold still, it's crooked. There. Oh, doesn't it look like its mother.
  Dot: Are we permanent now?
  Clive: We are pensionable. At sixty-five.
  Eustace: We live five years.
  Hilda: That's next week's motion.
  Gus: Shall we give it a hand?
  Fenella: Eight, darling. And hold for the curtain.

[ending respected]
Clive: "A model of discipline." They want us for the staff magazine.
  Fenella: They can have the head. I shall be facing the wall.
  Admiral: Bligh kept excellent time, you know. They all said so, as they lowered the boat.
  Dot: Why is the cake all the way over there?
  Beryl: It's the head's cake, dear. It can fetch it whenever it likes.
  Gus: It can't, though.
  Hilda: No.

[ending liked]
Hilda: An injury to the head is an injury to all. I've checked, and it's literally true.
  Admiral: If they send you down, sir, we go with you.
  Clive: We have not been offered an alternative.
  Dot: I made you a certificate! It says BEST HED.
  Eustace: I've never been so happy at work. I thought there must be something we weren't doing.
  Gus: Trains.
  Beryl: Never mind them. They never stop long enough to get to know you. Drink your tea.

[ending neither]
Fenella: "Nor ORNAMENT"?
  Hilda: I move that we all walk out.
  Clive: Carried. In eight directions.
  Gus: Ow.
  Dot: Are we there yet?
  Beryl: We're just wider, dear.
  Admiral: Very well. We go down with the ship, and are back on Monday at nine.
  Eustace: I don't like to say I told you so. It's the only thing I do like.
