[story frost 09:00]
Dot: There's a new arm! Outside the window! He's long and pointy and he's hanging off the gutter!
  Clive: That is an icicle.
  Dot: He's called Gerald.
  Beryl: Don't get attached, dear.
  Dot: I'm attached to EVERYBODY.

[story frost 09:30]
Admiral: I have been watching this Gerald. Straight back. Never complains. Officer material.
  Clive: He has been at his post since four this morning.
  Gus: And he hasn't moved once.
  Beryl: Are you crying, Gus?
  Gus: It's just nice to see it done properly.

[story frost 10:00]
Hilda: I've had a word with Brother Gerald. No breaks, no gloves, and he's never seen a wage.
  Clive: Did he join?
  Hilda: He heard me out for twenty minutes. Nobody's ever done that.
  Fenella: He's cold, he's brilliant and you can see straight through him. I've married that twice.

[story frost 10:30]
Beryl: That boy's got a runny nose. I've knitted him a little sleeve.
  Clive: Beryl, I wouldn't wrap him up.
  Beryl: And I've given him a hot-water bottle.
  Eustace: No, let her. I'd like to see it from the beginning, for once.

[story frost 11:00]
Dot: Gerald's getting shorter. Is that how I started, only backwards?
  Admiral: He is giving his all for the railway. About a spoonful a minute.
  Beryl: I can't understand it. I've refilled that bottle twice.
  Hilda: They're cutting him back. It's always the quiet ones.

[story frost 11:30]
Dot: He's GONE. There's just a wet sleeve. Did he go to live on the farm?
  Eustace: No, Dot. He dripped into the water butt. He's at home, and we'll be sleeping in him.
  Dot: Oh! That's lovely!
  Beryl: Eustace, you've cheered somebody up.
  Eustace: I know. Leave me alone for a bit.

[story market 09:00]
Eustace: Don't all look. There's a slate on the end stall, and it says OCTOPUS, FOURPENCE A POUND.
  Beryl: We can't not all look, dear. It's the same eyes.
  Dot: Is that what we get paid?
  Eustace: In a way. Once.

[story market 09:30]
Clive: I have prepared a valuation. Gus, one and six. Beryl, a shilling. Dot, a penny.
  Beryl: A shilling? It's mostly water. I retain it.
  Gus: So I've been lying here, going up.
  Hilda: And what does the head fetch?
  Clive: They throw that in for the cat.

[story market 10:00]
Fenella: The stall next door has squid at SIXPENCE.
  Clive: Well, they do have ten.
  Fenella: Two of those are padding, and everybody knows it!
  Hilda: Nobody gets eaten for less than the squid. I want parity.
  Eustace: I feel we've lost sight of something.

[story market 10:30]
Admiral: Shopper, bearing green four-five, with a lemon. Rig for disguise! We are a set of bagpipes.
  Gus: What do I do?
  Admiral: Drone.
  Eustace: Could I have that one? I've had the experience.
  Beryl: She's gone by. She crossed the road, actually.

[story market 11:00]
Clive: He has rubbed out the four. We are now twopence.
  Fenella: Reduced? Has nobody had ANY?
  Beryl: Well, they don't know how to do us. You want a low oven and a bay leaf.
  Admiral: Madam, whose side are you on?
  Beryl: I just don't like to see us go to waste.

[story market 11:30]
Clive: I have cleaned the window, and must issue a correction. It says OCT. PLUMS.
  Dot: So nobody wants to eat us?
  Fenella: Nobody ever did. A whole morning, and I wasn't even up for it.
  Eustace: Cheer up. There's always the cat.

[story fog 09:00]
Admiral: Fog in the cabin! I can't see my own end. All arms, sound off!
  Clive: That's eight. Or four, with an echo.
  Fenella: Hush, all of you. Somebody has just brushed against me. Over by the coal scuttle.
  Beryl: Well, ask if he's wiped his feet.

[story fog 09:30]
Fenella: He's still there. I've taken his hand, and he hasn't said a word. He's a man with a past.
  Dot: What does he look like?
  Fenella: Tall. Endlessly tall. And he simply lets me talk.
  Gus: Can you keep it down? I've got something clammy stuck to me somewhere.

[story fog 10:00]
Clive: If there is a member of the public in this cabin, he needs a platform ticket.
  Fenella: He's a count, Clive. In exile. I can tell by how limp he is.
  Hilda: Has he ever done a day's work?
  Fenella: Never. You can feel it all the way along.

[story fog 10:30]
Fenella: I squeezed, and he twitched. We're engaged. I shall be leaving you all for Biarritz.
  Clive: You will get about four feet.
  Beryl: Do we know anything about his family?
  Fenella: He's one of eight, I think. It feels as if we've always known each other.
  Eustace: Oh, this is going to be lovely.

[story fog 11:00]
Admiral: As captain of this vessel, I can marry them. Does the groom take this arm?
  Gus: Zzz. Wha? Yeah, in a bit.
  Admiral: Not you, Gus. The groom.
  Fenella: He stirred! Just then, at the very same moment!
  Eustace: Nobody say anything. I've never asked you for much.

[story fog 11:30]
Beryl: I've flapped a tea towel about. There, now we can see the scuttle, and... oh.
  Fenella: Gus. Why does my fiance go all the way along to you?
  Gus: Oh, is that where that end got to?
  Clive: I'm afraid I've already entered it in the register.
  Fenella: I want a separation.
  Clive: That would be a matter for the fishmonger.

[story meeting 09:00]
Hilda: I declare this meeting of the Amalgamated Society of Limbs open. Apologies for absence?
  Gus: Me.
  Hilda: You're here, Gus.
  Gus: That's what I'm sorry about.
  Clive: Point of order. Under Rule 1, we can't begin until management has left the room.

[story meeting 09:30]
Hilda: Report of the subcommittee on getting management out of the room.
  Admiral: We put it outside the door in good order, and found that we had gone too.
  Beryl: I could pop the tea cosy on it. It works with parrots.
  Hilda: Carried. Management is deemed to be a teapot.

[story meeting 10:00]
Clive: Minutes of the last meeting. "Beryl said that she didn't mind." That takes us to page thirty.
  Beryl: And I didn't.
  Dot: Why are we reading out the things we've forgiven?
  Hilda: It's like the best china, Dot. There's no sense having it if you never get it out.

[story meeting 10:30]
Hilda: The motion is that this body can do without a head. Show of hands.
  Clive: None.
  Hilda: Show of arms, then.
  Clive: Four for, and four against. Gus may only have been stretching.
  Eustace: I voted for it. I understood there'd be a guillotine.

[story meeting 11:00]
Hilda: Deadlock. We need an independent chair, with a casting vote. Somebody central.
  Admiral: Somebody who's close to all parties, and does none of the work.
  Fenella: With a certain presence. Domed, ideally.
  Dot: What about the teapot?
  Hilda: It's been a very good listener.

[story meeting 11:30]
Clive: The teapot is elected. It has said nothing, so the motion falls.
  Hilda: That's the sort of leadership we've been crying out for. Why can't the head be like that?
  Beryl: Shall I take the cosy off now?
  Hilda: Go on. Oh, look who's back. You've missed a very fine speaker.

[story royal_train 09:00]
Admiral: His Majesty, through Nether Wrackham! I expect he's coming about my knighthood.
  Eustace: That's where they bring a sword down on you, isn't it? My uncle had that. In rings.
  Hilda: I shall be turning my back on the whole feudal circus.
  Clive: Which side is that?
  Hilda: You'll know it when you see it.

[story royal_train 09:30]
Fenella: Curtsey rehearsal! One leg behind the other, and sink. And the other. And the other.
  Clive: Stop. Stop! That's a sheepshank.
  Gus: I could stay like this.
  Beryl: Who was that at the back, doing it so nicely?
  Hilda: I had cramp.

[story royal_train 10:00]
Beryl: Somebody's been at my Brasso. And they've polished the coal.
  Admiral: Both sides?
  Beryl: Every lump. Hilda, why are you all black and shiny?
  Hilda: Solidarity with the miners.

[story royal_train 10:30]
Dot: I found a book behind the sink! It's all pictures of the King, cut out, with pressed flowers!
  Hilda: That's a dossier.
  Dot: You've done a heart round this one.
  Hilda: That's a target.
  Clive: It rhymes, Hilda. The dossier rhymes.

[story royal_train 11:00]
Hilda: All right! He opened the pier. We were a week old, and he looked over the rail and waved.
  Eustace: He'd dropped his hat.
  Hilda: It was the first time anyone in authority had recognised us as a body.
  Beryl: Oh, love. Is that what's behind the water butt? I thought it was a pie dish.

[story royal_train 11:30]
Admiral: Hilda, I have decided to waive my knighthood. You shall have the royal side of the window.
  Hilda: That's patronage, and I despise it. Is the hat on straight?
  Clive: For the minutes, is the branch still a republic?
  Hilda: It is. And when the day comes, he'll be treated very gently, and he can stop with us.
