// Recording grievances, and the kindnesses that make up for them.
part of game

spec fn Game.remembers(self, wrongs: [(Arm, Wrong)]) -> Bool {
  every (victim, wrong) in wrongs {
    @body.grievances(victim).has(Grievance { wrong, when: @shift.now })
  }
}

fn Game.aggrieve_all(edit self, wrongs: [(Arm, Wrong)]) {
  claim @remembers(wrongs)
  claim @hands == old @hands and gives_jobs(old @body, @body, [])

  for (victim, wrong) in wrongs { @aggrieve(victim, wrong) }
}

fn Game.aggrieve(edit self, arm: Arm, wrong: Wrong) {
  grievance = Grievance { wrong, when: @shift.now }
  @body.temper(arm).memory.remember(grievance)
  @events.push(:wronged(arm, grievance))
}

fn Game.be_kind(edit self, kindness: Kindness, arm: Arm) {
  // As the turn's one kindness, an apology works if an hour has passed by the cabin's clock.
  spec was = (old @body).tempers[Int(arm)]
  claim if kindness == :apology
      and not old @has_been_kind
      and is_ready_to_forgive(was, @shift.now) {
    @body.tempers[Int(arm)].memory.forgiven == was.memory.forgiven + 1
      and @body.tempers[Int(arm)].memory.unforgiven().size == was.memory.unforgiven().size - 1
  }

  if @has_been_kind or (kindness == :shrimp and @shrimps == 0) {
    @events.push(:hitch(if @has_been_kind { :beak_busy } else { :no_shrimps }))
    return
  }

  if kindness == :shrimp { @shrimps -= 1 }
  reaction = amends.receive(edit @body.temper(arm), kindness, @shift.now)
  @events.push(:reacted(arm, reaction))
  if reaction.took_effect() {
    @has_been_kind = true
    @is_turn_used = true
  }
}
