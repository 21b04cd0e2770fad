// Passing a lever from one arm to another, at the head's wish or so that its holder is free.
part of game

fn Game.relieve(edit self, holder: Holder, call: Call?) {
  // The auction is reported, and its winner ends up with the lever.
  claim every bidding.relief returned relief {
    @events.get(old @events.size) is some(:relief_sought(_, lever, reported))
      and reported == relief
      and (relief.winner is none or @hands.holder(:lever(lever)) == relief.winner)
  }

  // Whatever is unfair about that is remembered.
  claim every bidding.relief returned relief { @remembers(fairness.wrongs(old @body, relief)) }

  // No lever moves but the one that was named.
  claim if holder is :of(named) | :named_on(_, named) { moves_only(old @hands, @hands, named) }
  claim if holder is :named(arm) { moves_only_that_of(old @hands, @hands, arm) }

  if holder is :named_on(arm, lever) and @hands.lever_of(arm) != lever {
    @events.push(:wrong_lever(arm, @hands.lever_of(arm), lever, @hands.holder(:lever(lever))))
    return
  }

  found: Arm? = match holder {
    :named(arm) | :named_on(arm, _) => arm
    :of(lever) => @hands.holder(:lever(lever))
    :longest_serving => Arm.all
      .filter(arm => @hands.lever_of(arm) is not none)
      .max_by(arm => @body.temper(arm).turns_on_lever)
  }

  if found is some(arm) and @hands.lever_of(arm) is some(lever) {
    relief = bidding.relief(@body, @hands, Job { chore: lever.chore(), call })
    @events.push(:relief_sought(arm, lever, relief))
    if relief.winner is not none {
      @is_turn_used = true
      @hand_over(lever, arm, relief)
    }
  } else {
    @events.push(:hitch(:no_lever_held))
  }
}

fn Game.hand_over(edit self, lever: Lever, from: Arm, relief: Auction) {
  proved require @hands.lever_of(from) == lever
  proved require relief == bidding.relief(@body, @hands, relief.job)
    and relief.job.chore == lever.chore()
  proved require relief.winner is not none

  claim @hands.grip(from) == :empty and keeps_levers(@hands, old @hands)
  claim moves_only(old @hands, @hands, lever)
  claim relief.winner is some(taker) and @hands.lever_of(taker) == lever
  claim gives_jobs(old @body, @body, [relief.winner])
  claim @remembers(fairness.wrongs(old @body, relief))

  to = relief.winner else panic("a lever is only handed over when an arm will take it")
  wrongs = fairness.wrongs(@body, relief)
  @equip(to, lever.chore())
  @hands.pass(from, to)
  @body.temper(from).turns_on_lever = 0
  @work(to, lever.chore())
  @events.push(:handed_over(lever, from, to))
  @aggrieve_all(wrongs)
}
