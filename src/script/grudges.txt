[wronged]
Admiral: That goes in the log. My log. The private one.
Admiral: There will be a court of inquiry.
Beryl: It's fine. It's absolutely fine.
Beryl: I'm not cross. I'm just going to be very quiet for some weeks.
Clive: Noted. Dated. Cross-referenced.
Clive: I am opening a file.
Dot: That's not FAIR! Is this a grudge? Have I got a grudge?
Dot: I'm going to remember this when I'm long.
Eustace: I'll put it with the others.
Eustace: Good. I was running low.
Fenella: This will be a whole chapter in my memoirs.
Fenella: I shall use this. I shall use all of it.
Gus: I'd forget that, if I could be bothered.
Gus: Right. I'm going to lie here and mind.
Hilda: That's going to the branch.
Hilda: Thank you. That's the best recruiting we've had all year.

[resents]
Admiral: The Navy has a long memory. $thing.
Admiral: $thing, and I have yet to receive satisfaction.
Beryl: I'm not one to bring things up. $thing.
Beryl: $thing. Not that anybody's said sorry.
Clive: I refer you to my file. $thing.
Clive: $thing. The matter remains open.
Dot: I'm being cross. $thing. I'm still doing it now, look.
Dot: $thing! I haven't forgotten, and I forget everything!
Eustace: $thing. I think about it most of the time.
Eustace: $thing. It's been a sort of hobby.
Fenella: $thing. I still wake screaming.
Fenella: After what I've suffered? $thing!
Gus: $thing. Still getting over it.
Gus: Nah. $thing, remember?
Hilda: Matters arising. $thing.
Hilda: $thing, and we are still in dispute.

[rakes_up]
Admiral: We signed a peace, sir. I have since been rereading the war.
Admiral: The hatchet is buried. I have marked the spot with a buoy.
Beryl: I've forgiven you, dear. I just like to get it out now and then and air it.
Beryl: It's all water under the bridge. I'm just standing on the bridge.
Clive: The matter is closed. It is, however, available for reference.
Clive: I was glancing through Closed last night. It stands up very well.
Dot: Hilda says I'm still a bit cross. I hadn't noticed!
Dot: I did forgive you, but then it got read out.
Eustace: I'd got over it. But it's nice to go back and see the old place.
Eustace: They said that it would heal. It has. You can see exactly where.
Fenella: I'm reviving one of my old injuries. By public demand.
Fenella: It had closed, darling, but it's transferring.
Gus: I'd let it go. It hasn't gone far. Takes after me.
Gus: Apparently I've been through a lot this week.
Hilda: That was settled without prejudice. This is the prejudice.
Hilda: I refer you to the minutes. All forty pages.

[snubs]
Admiral: I do not have diplomatic relations with $other.
Beryl: $other knows why.
Beryl: I've nothing against $other. I just don't care to be touched.
Clive: All correspondence with $other is suspended.
Dot: I'm not talking to $other. Did you hear that, $other?
Eustace: I'd rather not see $other. It's awkward, being joined at the top.
Fenella: I don't believe I know any $other.
Gus: I'm ignoring $other. It's like normal, but on purpose.
Hilda: $other has been sent to Coventry. So far as is anatomically possible.
