[asleep]
Admiral: Zzz. Hard a-port. No, the other port. Zzz.
Admiral: Mmf. So that's the sea. Take it away.
Beryl: Zzz. No, you sit down. I'm only asleep.
Beryl: Mmm. Somebody's done the washing-up. So it's a dream, then.
Clive: Zzz. This arm is away from its desk. Zzz.
Clive: Zzz, subsection zzz.
Dot: Zzz! Zzz! Zzz!
Dot: Mmm. I'm the longest. Everybody, I'm the longest.
Eustace: Zzz. Lemon. Parsley. I knew it.
Eustace: Mmf. Four hundred sheep, and all of them ill.
Fenella: Zzz. Another curtain call? Oh, if I must.
Fenella: Mmm. Send on the understudy. Not the good one.
Gus: Zzz. And this time it's official.
Gus: Mmf. Dreaming I'm having a lie-down.
Hilda: Zzz. All those in favour, say zzz.
Hilda: Mmf. We shall not be moved.
