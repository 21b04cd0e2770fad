// What's wrong with each day but Monday. Each rule is applied in the module that it's about.
import ./calendar { weekday_of }
import ./shifts { weekdays }

// `weekday` counts from 0 for Monday, and `rule` is as the head is told it.
pub table Trouble | weekday: Size | label: Str           | rule: Str {
  frost           | 1             | "frost"              | "The levers are frozen stiff. A job on a lever, or taking one over, adds 2 more tiredness, still up to 12."
  market          | 2             | "market day"         | "The whole county is going past your door. Once a visitor has gone, the next comes in 10 minutes, and not 20."
  fog             | 3             | "fog"                | "The drivers are feeling their way. Each train takes 20 minutes longer to go by, which isn't lateness. Its levers must be held all that time."
  meeting         | 4             | "the branch meeting" | "The week's business is being raked over. Each arm is 1 less willing for each of its forgiven grievances from this week, up to 3. Its bids show this as \"old scores\"."
  royal_train     | 5             | "the Royal Train"    | "It's the first train offered at 11:00 or later, and needs the points and the token, as the fish train does. The shift can't end until it has come and gone. It counts in the telegram as any train does, and earns 2 more marks if it's on time."
}

pub fn trouble_on(day: Size) -> Trouble? {
  claim result == match weekday_of(day) {
    :monday => none
    :tuesday => some(Trouble.frost)
    :wednesday => some(Trouble.market)
    :thursday => some(Trouble.fog)
    :friday => some(Trouble.meeting)
    :saturday => some(Trouble.royal_train)
  }

  Trouble.all.first_where(trouble => trouble.weekday == day % weekdays.size)
}
