// Jobs, in the order that one goes through: it's put to the arms, given to the winner and done.
part of game

const tea_refreshes = 2

// ## Putting a job to the arms

// Pulls each lever that the train wants, and stops at one that isn't pulled. An arm that's named
// is named for the first.
fn Game.set_road(edit self, call: Call?) {
  claim has_every_haggle(@events)

  levers = @railway.needs(@hands).filter_map(chore => chore.lever())
  if levers.is_empty() { @attempt(Job { chore: :signal }) }  // This reports the hitch.
  for at, lever in levers {
    invariant has_every_haggle(@events)

    @attempt(Job { chore: lever.chore(), call: if at == 0 { call } else { none } })
    if not @hands.is_pulled(lever) { return }
    @mark_busy()
  }
}

fn Game.attempt(edit self, job: Job) {
  claim has_every_haggle(@events)

  // Tea begins with the kettle, for which a name counts just when no arm would fill it unasked.
  spec unasked = trading.negotiate(old @body, old @hands, Job { chore: :fill })
  spec filling = Job {
    chore: :fill,
    call: if unasked.auction.winner is none { job.call } else { none },
  }

  claim if job.chore == :brew
      and (old self).hitch(:brew) is none
      and not (old @household).is_kettle_full {
    @events.get(old @events.size) == :haggled(trading.negotiate(old @body, old @hands, filling))
  }

  if @hitch(job.chore) is some(hitch) {
    @events.push(:hitch(hitch))
    return
  }

  if job.chore == :brew and not @household.is_kettle_full {
    has_volunteer = bidding.auction(@body, @hands, Job { chore: :fill }).winner is not none
    @assign(Job { chore: :fill, call: if has_volunteer { none } else { job.call } })
    if not @household.is_kettle_full { return }

    // The arm that filled the kettle may go on to make the tea, but to nothing else.
    filler = @hands.holder(:thing(:kettle)) else panic("the kettle has just been filled")
    @mark_busy(apart_from: if reaches(filler, :stove) { filler } else { none })
  }

  @assign(job)
}

fn Game.hitch(self, chore: Chore) -> Hitch? {
  @doorstep.hitch(chore) else @railway.hitch(@hands, chore) else @household.hitch(chore)
}

// ## Giving it to the winner

// The auction for the lever of a job's winner, if it has one to hand over.
spec fn relief_for(body: Body, hands: Hands, auction: Auction) -> Auction? {
  lever = try hands.lever_of(try auction.winner)
  bidding.relief(body, hands, Job { chore: lever.chore() })
}

// It isn't the pulling of a lever that's held already.
spec fn is_left_to_do(chore: Chore, hands: Hands) -> Bool {
  lever = chore.lever() else return true
  not hands.is_pulled(lever)
}

spec fn Game.has_tried(self, arm: Arm, chore: Chore) -> Bool {
  @events.has(:done(arm, chore)) or @events.has(:botched(arm, chore))
}

fn Game.assign(edit self, job: Job) {
  spec settled = trading.negotiate(old @body, old @hands, job)
  spec handover = relief_for(old @body, old @hands, settled.auction)
  proved require is_left_to_do(job.chore, @hands)

  // The auction is held on the arms as they are, and it's the one that's reported.
  claim @events.get(old @events.size) == :haggled(settled)
  claim has_every_haggle(@events)

  // So is the auction for any lever that its winner has to leave.
  claim if handover is some(relief) {
    settled.auction.winner is some(arm)
      and (old @hands).lever_of(arm) is some(lever)
      and @events.has(:relief_found(arm, lever, relief))
  }

  // Its winner does the job, and the winner of the relief takes any lever. No other arm works.
  claim gives_jobs(old @body, @body, [settled.auction.winner, handover?.winner])
  claim if settled.auction.winner is some(arm) { @has_tried(arm, job.chore) }
  claim before Game.finish(_, arm, chore) { arm == settled.auction.winner and chore == job.chore }

  // Whatever is unfair about the job, or about the handover that it takes, is remembered.
  claim @remembers(fairness.wrongs(old @body, settled.auction))
  claim if handover is some(relief) { @remembers(fairness.wrongs(old @body, relief)) }

  settlement = trading.negotiate(@body, @hands, job)
  @events.push(:haggled(settlement))
  auction = settlement.auction
  arm = auction.winner else return

  wrongs = fairness.wrongs(@body, auction)
  @is_turn_used = true
  if @hands.lever_of(arm) is some(lever) {
    relief = bidding.relief(@body, @hands, Job { chore: lever.chore() })
    @events.push(:relief_found(arm, lever, relief))
    prove handover == relief
    @hand_over(lever, arm, relief)
  }

  // The rest of the job makes no arm forget what was unfair about the handover.
  spec handover_wrongs = if handover is some(relief) {
    fairness.wrongs(old @body, relief)
  } else {
    []
  }

  @carry_out(arm, job.chore)
  if settlement.trade is some(trade) {
    @body.temper(trade.debtor).promise = Promise { chore: trade.in_return, to: trade.taker }
  }

  prove @remembers(handover_wrongs)
  @aggrieve_all(wrongs)
  prove @remembers(handover_wrongs)
}

// ## Doing it

fn Game.carry_out(edit self, arm: Arm, chore: Chore) {
  proved require reaches(arm, chore.place) and is_left_to_do(chore, @hands)
  proved require @hands.lever_of(arm) is none and not @body.is_asleep(arm)
  claim gives_jobs(old @body, @body, [arm]) and @has_tried(arm, chore)

  @equip(arm, chore)
  @work(arm, chore)
  if @fumbles(arm, chore) {
    @events.push(:botched(arm, chore))
    if chore is :brew | :serve { @household.wet_floor() }
  } else {
    @events.push(:done(arm, chore))
    @finish(arm, chore)
  }
}

// Leaves the arm holding the chore's tool, or nothing if it has none.
fn Game.equip(edit self, arm: Arm, chore: Chore) {
  proved require @hands.lever_of(arm) is none and not @body.is_asleep(arm)
  claim has_same_levers(old @hands, @hands) and keeps_levers(@hands, old @hands)
  claim match chore.tool {
    some(tool) => @hands.grip(arm) == :thing(tool)
    none => @hands.grip(arm) == :empty
  }

  if chore.tool is some(tool) {
    if @hands.grip(arm) != :thing(tool) {
      @events.push(:fetched(relay.fetch(edit @hands, tool, arm, @body.feuds())))
    }
  } else if @hands.put_down(arm) is some(thing) {
    @events.push(:put_down(arm, thing))
  }
}

// A promise is over once its chore is taken on, by the arm that made it or the one that it was
// made to.
fn Game.work(edit self, arm: Arm, chore: Chore) {
  proved require not @body.is_asleep(arm)
  claim @hands == old @hands and gives_jobs(old @body, @body, [arm])

  @body.work(arm, chore)
  for debtor in Arm.all {
    promise = @body.temper(debtor).promise else continue
    if promise.chore != chore or (arm != debtor and arm != promise.to) { continue }
    if arm == debtor { @events.push(:repaid(debtor, promise.to)) }
    @body.temper(debtor).promise = none
  }
}

fn Game.fumbles(edit self, arm: Arm, chore: Chore) -> Bool {
  is_slippery = @household.is_floor_wet and chore.place == :door and chore != :mop
  (skill(arm, chore) == :clumsy or is_slippery) and @rng.below(5) < 2
}

fn Game.finish(edit self, arm: Arm, chore: Chore) {
  proved require reaches(arm, chore.place) and is_left_to_do(chore, @hands)
  proved require chore.lever() is none or @hands.grip(arm) == :empty
  proved require not @body.is_asleep(arm)

  if chore.lever() is some(lever) { @hands.pull(arm, lever) }
  if chore == :brew and @household.is_thirsty() {
    for edit temper in @body.tempers { temper.rest(tea_refreshes) }
  }

  @railway.finish(chore)
  if @doorstep.finish(chore, @turns_played) is some(visitor) {
    @shrimps += visitor.shrimps
    @events.push(:visitor_pleased(visitor))
  }

  @household.finish(chore)
}
