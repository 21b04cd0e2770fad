[passes]
Admiral: Cargo coming aboard! Handsomely, now!
Admiral: I am not a supply vessel, $other.
Admiral: Convey this to $other with my compliments. Oh, there you are.
Beryl: Both suckers, $other. It's not a toy.
Beryl: Who left $thing like this? It's all sticky. We're all sticky, but still.
Beryl: Here you are, $other. I want it back.
Clive: Sign for it, $other. No? Then I was never here.
Clive: I am releasing $thing in good condition. Remember that, everyone.
Clive: That lives at a right angle, $other.
Dot: To you! To you! Have you got it? To you!
Dot: I had $thing! For a whole second!
Eustace: Take it, $other. Everything leaves me in the end.
Eustace: I'd just got used to that.
Eustace: Here. It won't make you happy.
Eustace: So this is what I am. A length of something between two other things.
Fenella: Props! Props for $other!
Fenella: Take it, take it and go, before I change my mind.
Gus: Here. No, you come the last inch.
Gus: That counts as a job, that does.
Gus: Catch. Well, not catch. That'd be throwing.
Hilda: From each according to her reach, $other.
Hilda: That's portering. I'll be claiming for that.

[hands_over]
Admiral: You have $thing, $other. Say it back.
Admiral: I stand relieved. Try not to run us aground, $other.
Fenella: Take it, $other. I've made it rather hard to follow.
Fenella: Have you got it? Truly? Then I exit, left.
Gus: Got it, $other? Sure? I've warmed it for you.
Gus: You just sort of hang off it, $other.
Hilda: Grip on, $other? Grip off. That's how it's done in a proper shop.
Hilda: All yours, $other. Don't let them keep you on it past your time.

[botches]
Admiral: Enemy action.
Admiral: That was a warning shot.
Beryl: Well, I was being watched.
Clive: The procedure was correct. The outcome is a separate matter.
Dot: That was a practice!
Dot: Oh no. Oh no. Nobody saw!
  Eustace: We've only got the one pair of eyes, Dot.
Dot: It let go of ME!
Eustace: There. I knew it would be something.
Fenella: It's a choice. I made a choice.
Fenella: Keep going, they'll think it's part of it.
Gus: Oops. Better not ask me again, eh?
Gus: That end of me's a long way off. I only just heard.
Hilda: I blame chronic underinvestment.

[train express]
Fenella: First class! There's a woman in there eating a sole.
  Beryl: Nobody we know, I hope.
Admiral: The Atlantic! I know her well.
  Clive: It terminates at a golf course.
Dot: It's so fast! Where's it going?
  Eustace: Away from us.

[train stopper]
Beryl: Same three passengers. He wants to get that cough seen to.
Clive: It averages eleven miles an hour, you know.
  Gus: Maniac.
Dot: What's at Little Dunking?
  Eustace: The train back.

[train goods]
Dot: One, two, three, four, five, six, seven, eight... what comes after eight?
  Clive: Nothing that need concern us.
Hilda: Thirty wagons, all pulling together. You might learn from that, you lot.
  Gus: They're being dragged.
Admiral: A convoy! Dip the ensign.
  Beryl: That's my tea towel.

[train milk]
Dot: Where does milk come from?
  Beryl: We'll tell you when you're longer.
Eustace: All that way, to be put in tea.

[train fish]
Admiral: Hats off, everyone.
  Dot: Who's in it?
  Beryl: Nobody, dear. Look at the cat.
Eustace: I was at school with some of those.
  Clive: In a school.
Gus: Is it wrong that I'm hungry?
  Hilda: Yes. So am I. It's the same stomach.

[train royal]
Admiral: Man the side! Eyes right! Both of them!
  Dot: There's a glove at the window! It's waving!
  Hilda: One of us, poor soul. Does all the work, and the head's on the stamps.
Fenella: He looked at me. He looked straight at me, and put down his fork.
  Beryl: Stand up straight, everybody.
  Gus: With what?

[idle]
Dot: What happened to the arm before me?
  Beryl: He went to live on a farm, dear.
  Eustace: In the points.
Clive: Somebody is touching me.
  Gus: That's you. You've gone round.
Hilda: I move that we elect the head.
  Admiral: Who else is standing?
  Hilda: None of us is standing. It's the principle.
Fenella: Do you ever feel you were meant to be a leg?
  Eustace: I feel I was meant to be a starter.
Admiral: As senior arm...
  Clive: We are a circle. There is no senior arm.
  Admiral: As senior arm, I disagree.
Beryl: Who's turned us this colour?
  Fenella: It's called Regret. I'm trying it out.
  Beryl: Well, it shows the dirt.
Gus: I had a dream I was doing something.
  Beryl: Poor lamb.
Dot: What does the head actually do?
  Hilda: Out of the mouths of babes.
  Clive: It's got the mouth, to be fair.
Eustace: Nine brains, and this is the job we got.
Clive: The uniform has come. It has two sleeves.
  Hilda: Then there'll have to be a rota.
Beryl: I can taste this floor, you know. All the time. I just don't go on about it.
  Gus: You do a bit.
Admiral: Somebody has inked.
  Dot: There was a moth.
Fenella: Shall I do my swan?
  Hilda: Those against?
  Clive: Seven.
Eustace: Listen. A lark.
  Beryl: That's nice, Eustace.
  Eustace: It's stopped.
Hilda: If we all let go of the stool at once, management would be on the floor.
  Clive: So would we.
  Hilda: That's the kind of talk that's held this movement back.
Dot: Are we a tentacle?
  Beryl: We are an arm. Who's been teaching her language?

[puzzled]
Clive: I can find nothing about that in the Rule Book.
Beryl: It's rambling again. It wants its tea.
Admiral: Signal garbled. Say again?
Dot: Yes! I'll do it! What?
Hilda: That's not in anybody's job description.
Gus: I'm going to take that as "have a rest".
Fenella: Diction, darling.
Eustace: That's the mind going. It had to be one of us first.

[aches]
Admiral: I can hold $thing indefinitely. Indefinitely is about ten more minutes.
Admiral: I have lost all feeling forward of the third sucker.
Fenella: I am stretched, darling, and not as an artist.
Fenella: If I perish on $thing, tell them I was better than the material.
Gus: This has stopped being leaning and started being work.
Gus: I'm a foot longer than when I started.
Hilda: I'd remind management that $thing is sprung, and so am I.
Hilda: That's a quarter of an hour. After this it's time and a half.
