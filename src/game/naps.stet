// Sending an arm for a nap. `end_turn` or `end_shift` wakes it.
part of game

const turns_per_nap = 6

fn Game.send_for_nap(edit self, arm: Arm) {
  // The arm drops off for half an hour, unless one is asleep or nobody will take over its lever.
  // Otherwise nothing is moved, and no time passes.
  claim if old @body.nap is none and bidding.stuck_on(old @body, old @hands, arm) is none {
    @body.nap is some(nap)
      and nap.arm == arm
      and minutes_between(@shift.now, nap.until) == 30
      and @is_turn_used
  } else {
    @body.nap == old @body.nap and @hands == old @hands and @is_turn_used == old @is_turn_used
  }

  if @body.nap is some(nap) {
    @events.push(:nap_refused(nap))
    return
  }

  if @hands.lever_of(arm) is not none {
    @relieve(:named(arm), none)
    if @hands.lever_of(arm) is not none {
      @events.push(:hitch(:nap_on_lever))
      return
    }
  }

  if @hands.put_down(arm) is some(thing) { @events.push(:put_down(arm, thing)) }
  @body.nap = Nap { arm, until: When { ..@shift.now, turn: @shift.now.turn + turns_per_nap } }
  @is_turn_used = true
  @events.push(:dropped_off(arm))
}
