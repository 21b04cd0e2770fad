[asleep]
Admiral: Zzz. Hard a-port. No, the other port. Zzz.
Admiral: Mmf. So that's the sea. Take it away.
Beryl: Zzz. No, you sit down. I'm only asleep.
Beryl: Mmm. Somebody's done the washing-up. So it's a dream, then.
Clive: Zzz. This arm is away from its desk. Zzz.
Clive: Zzz, subsection zzz.
Dot: Zzz! Zzz! Zzz!
Dot: Mmm. I'm the longest. Everybody, I'm the longest.
Eustace: Zzz. Lemon. Parsley. I knew it.
Eustace: Mmf. Four hundred sheep, and all of them ill.
Fenella: Zzz. Another curtain call? Oh, if I must.
Fenella: Mmm. Send on the understudy. Not the good one.
Gus: Zzz. And this time it's official.
Gus: Mmf. Dreaming I'm having a lie-down.
Hilda: Zzz. All those in favour, say zzz.
Hilda: Mmf. We shall not be moved.

[drops_off]
Admiral: I shall be below. Wake me if we sight land.
Admiral: Sling my hammock. Mr Clive, you have the bridge.
Beryl: I shan't sleep, you know. I never d...
Beryl: Well, if you're sure you can all manage. You can't.
Clive: I am booking off under Rule 31, Horizontal Duties.
Clive: Thirty minutes, commencing on the third stroke.
Dot: But I'm not sleepy! I'm not even a bit sl...
Dot: Don't do anything good till I'm back!
Eustace: Oblivion. And they say there are no perks.
Eustace: If I don't wake up, the cat knows what to do.
Fenella: I'm not out of work, darlings. I'm resting.
Fenella: Dim the lights. No, leave the one that's on me.
Gus: I've trained all my life for this.
Gus: Way ahead of you.
Hilda: Rest wasn't given, comrades. It was won.
Hilda: I move that I be adjourned.

[wakes]
Admiral: What's our position? The same? Well held, everyone.
Admiral: I was not asleep. I was running silent.
Beryl: Not a wink. And look at the state of the place.
Beryl: I feel wonderful. I hope you're satisfied.
Clive: Booking on. I have two dreams to declare.
Clive: I have been reinstated. Who has moved things?
Dot: Is it tomorrow? Did I grow?
Dot: I'm up! I'm up! What did I miss? Do it again!
Eustace: Oh. It's all still here.
Eustace: Quite refreshed. Now I can dread things properly.
Fenella: Where am I? No, I can do that better. Where AM I?
Fenella: Don't call it a comeback. Oh, very well, do.
Gus: Good warm-up. When's the real one?
Gus: So this is not being tired. Don't care for it.
Hilda: Anything that was agreed in my absence is void.
Hilda: That's custom and practice now, that is.
