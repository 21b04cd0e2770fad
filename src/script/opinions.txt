[loves bell]
Clive: Four beats, evenly spaced. It isn't difficult. It is merely beautiful.
Clive: Nobody touch it. Nobody even look at it.
Clive: The man at the junction says I have a lovely wrist.
  Hilda: You're all wrist, Clive.
Clive: Regulation 4, "The bell shall be answered." Shall! What a word.
Clive: That's my bell. I'd know it anywhere.
  Gus: It's the only bell.
Clive: Ah. He's dragged the third beat. Trouble at home, I expect.
Clive: One does not answer a bell. One replies to it.
[loves log]
Clive: I'm thinking of bringing these out as a book.
  Eustace: It is a book.
Clive: Until it's written down, it's only a rumour of a train.
Clive: I shall rule a line first. You may all watch.
Clive: A fresh column. Give me a moment.
  Beryl: Does he want to be left alone with it?
Clive: Time, direction, description. I often think it's all one needs to say about anybody.
[loves signal]
Admiral: The signal is an officer's lever.
Admiral: Stand by to make signal! England expects!
  Eustace: England expects a replacement bus.
Admiral: Just as I did at Jutland.
  Clive: We were hatched four years ago. Behind a pier.
Admiral: Run up the colours!
Admiral: Permission to proceed! I do love giving that.
Admiral: Steady... steady... wait until you see the whites of their buffers.
Fenella: Curtain up!
Fenella: A whole train, waiting on my gesture. At last, a house.
Fenella: I think I'll play it quite small, and then suddenly enormous.
[loves token]
Admiral: Despatches for the captain! I'll deliver them myself.
Admiral: A transfer at speed, in open water. Leave it to the Navy.
Dot: Me! Me! The driver said "mind out" to me last time!
Dot: I've been practising letting go!
  Beryl: We know, dear. That was the sugar bowl.
[loves gates]
Gus: Gates. That's the one you can lean on.
Gus: So I hold something still, and nobody can ask me to move? Go on, then.
Gus: I'll take the gates. Wake me when it's gone.
  Hilda: You can't sleep on a lever.
  Gus: Not with that attitude.
Gus: That's the baker I'm shutting out. He looks like he could do with a sit.
Gus: Mine. It's got a dent that fits me.
Gus: I like stopping traffic. It's other people not doing anything.
[loves points]
Hilda: Skilled work, that. I'll thank the unskilled grades to stand back.
Hilda: One good heave, and four hundred tons goes to the left. There's a lesson there, comrades.
Hilda: Nothing moves on this line without labour's consent. I consent.
Hilda: Point of order.
  Clive: Yes?
  Hilda: No, that's it. I'm putting them in order.
[loves wave]
Dot: FLAG! Flag flag flag flag flag.
Dot: I know two waves now! There's this one, and this one but faster!
Fenella: Waving is not a matter of moving the arm. It is a matter of loss.
Fenella: I shall give him my Anna Karenina.
  Clive: Not near the line, you won't.
[loves chat]
Fenella: Company! How do I look? Damp? Good.
Fenella: I'm a marvellous listener. I could talk about it for hours.
Fenella: Leave this to someone with a speaking part.
[loves sign]
Dot: I can do joined-up! It's all joined up! I can't get it apart!
Dot: Can I put a smiley face? I'm going to put a smiley face.
[loves show]
Hilda: I'll take it. I have one or two matters to raise with management.
Hilda: He can see the register when he's seen my leaflet.
[loves serve]
Beryl: I'll be mother. I generally am.
Beryl: Look at him, he's wasting away. Only two arms.
Dot: I'll carry it! I'll carry it really quickly so it hasn't time to spill!
Dot: Let me! I know which way up it goes now!
[loves brew]
Beryl: Now you're talking sense. Warm the pot, somebody. No, I'll do it.
Beryl: Three hearts we've got, and not one of them goes without tea.
Beryl: One spoon for each arm and one for the pot.
  Eustace: That's why we twitch.
Beryl: There's nothing the matter with this body that a strong cup won't hide.
Beryl: Milk in first. I won't have that argument again.
  Fenella: Milk in LAST.
  Beryl: I said I won't have it.
[loves feed]
Eustace: I'll do it. She thinks I'm food too, but she's prepared to wait. I respect that.
Eustace: She despises me. It's nice to be understood.
Gus: I'll see to her. We're in the same line of work.
Gus: She's been asleep on me since six. It's no distance.

[dislikes gates]
Admiral: Gates? I am not a porter. I hold the King's commission.
Admiral: One does not ask Nelson to hold up a bread van.
Admiral: Gates are a matter for the Army.
Fenella: I don't do gates, darling. Nobody's looking at the gates.
Fenella: I was offered gates once before. I sent the script back.
Fenella: Gates is really more of a character part.
[dislikes points]
Fenella: That lever is greasy, and it has no arc.
Fenella: Left, right. I can't find the truth in it.
[dislikes wave]
Admiral: Waving a flag without a message in it is how wars start.
[dislikes stoke]
Beryl: Coal gets in my suckers. I was tasting it all last Tuesday.
Beryl: Oh, the coal. And me just rinsed.
Gus: It's the lifting. And then on top of that, the tipping.
Gus: Give it time. It might come back on by itself.
[dislikes wash]
Beryl: I made it, I poured it, and now I suppose I'm to wash it.
Beryl: I taste with these, you know. It's all soap and vicar.
Eustace: It only gets dirty again. I've seen it happen.
Eustace: Fresh water. It's like the sea with the point taken out.
Hilda: Washing-up is not a signalling grade.
Hilda: Show me where it says "mug" in my terms of employment.
[dislikes mop]
Beryl: An octopus, drying a floor. If my mother could see this.
Dot: I don't like the mop. It's got more arms than us.
Fenella: I have played a mop. I will not work with one.
Hilda: That's a puddle, and puddles are Permanent Way's department.
[dislikes feed]
Clive: That animal is not on the establishment.
Clive: It has eaten Appendix C. Let it digest that.
[dislikes show]
Dot: I don't like the hat man. He asked if I was a tie.
[dislikes serve]
Hilda: I didn't join the railway to be a waitress.
Hilda: Let them fetch their own. They've got legs. They never stop going on about it.
[dislikes brew]
Eustace: Boiling water, and us a delicacy. Has nobody thought this through?
Eustace: I had an uncle who went near a pan.
Eustace: It'll only go cold.
[dislikes fill]
Eustace: Fill it, empty it, fill it, empty it. And then one day, rust.
Eustace: I can see myself in that kettle. It doesn't help.
Hilda: Water is a separate union.
Hilda: I'm not carrying water for the tea-drinking classes.
[dislikes log]
Gus: It's gone, hasn't it? Why go on about it?
Gus: Can't we just put "ditto"?
Gus: I did some writing once. It's very up and down.
