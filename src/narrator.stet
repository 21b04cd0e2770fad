// Puts events into words.
import random { Rng }
import ./advice
import ./amends { Reaction }
import ./arms { Arm }
import ./bidding { Auction, Call }
import ./body { Body }
import ./cabin { Lever }
import ./events { Event, Situation }
import ./memory { Grievance, Wrong }
import ./page { Page, capitalized, listed }
import ./probation { Standing }
import ./relay { Feud, Relay }
import ./reports
import ./descriptions
import ./script { Cue, Prompt, Prompter }
import ./shifts { minutes_per_turn }
import ./trading { Settlement, Trade }
import ./wishes { Confusion }

// The narrator has its own dice, so that what's said has no effect on what happens.
pub type Narrator { rng: Rng, prompter: Prompter = Prompter.new() }

pub fn Narrator.new(seed: Int) -> Narrator { Narrator { rng: random.new(~seed) } }

// The auction that an event reports, if nobody took the job.
spec fn refusal_in(event: Event) -> Auction? {
  match event {
    :haggled(Settlement { auction, .. }) | :relief_sought(_, _, auction)
      if auction.winner is none => auction
    else => none
  }
}

pub fn Narrator.tell(edit self, edit page: Page, events: [Event], situation: Situation) {
  // Whenever nobody takes a job or a lever, the bids are reported.
  claim every event in events {
    if refusal_in(event) is some(refused) { reports.bids(auction: refused) called }
  }

  for event in events { @narrate(edit page, event, situation) }
}

pub fn Narrator.puzzle_over(edit self, edit page: Page, confusion: Confusion) {
  @say(edit page, Prompt { cue: :puzzled })
  page.prose(match confusion {
    :unknown_words => "Not all of that made sense to the arms, so nothing is done. Try \"help\"."
    :negative => "You needn't wish for things not to be done. The arms manage that by themselves."
    :no_name => "Say which arm you mean. They won't share."
    :meddling => "The arms fetch and carry for themselves. Just wish for the job."
    :unanswerable => "The arms can't tell you that, and nothing is done. \"help\" has what to ask."
    :too_many_names => "One arm to a wish, please, or they'll each leave it to the other."
    :mentions_quitting => "Nothing is done. To end the game, type \"quit\" by itself."
  })
}

fn Narrator.narrate(edit self, edit page: Page, event: Event, situation: Situation) {
  claim if refusal_in(event) is some(refused) { reports.bids(auction: refused) called }

  match event {
    :hitch(hitch) => page.prose(hitch.reason)
    :haggled(settlement) => @tell_job(edit page, settlement, situation)
    :repaid(arm, creditor) =>
      @say(edit page, Prompt { cue: :repays, arm }, [("$other", creditor.label)])
    :relief_sought(holder, lever, auction) =>
      @tell_relief(edit page, holder, lever, auction, situation)
    :relief_found(_, _, _) => {}  // These bids are kept for "why".
    :wrong_lever(arm, has, named, its_holder) => {
      held = has.map(lever => "the {lever.name}") else "no lever"
      page.prose(
        "{arm.label} has {held} and {its_holder?.label else "nobody"} has the {named.name}, "
          + "so nothing is handed over."
      )
    }
    :ached(arm, lever) => @say(edit page, Prompt { cue: :aches, arm }, [("$thing", lever.label)])
    :handed_over(lever, from, to) => {
      @say(edit page, Prompt { cue: :hands_over, arm: from }, [
        ("$thing", lever.label),
        ("$other", to.label),
      ])
      page.prose("{to.label} takes hold of {lever.label}, and only then does {from.label} let go.")
    }
    :put_down(arm, thing) => page.prose("{arm.label} leaves {thing.label} by {arm.perch.label}.")
    :fetched(relay) => @pass_along(edit page, relay)
    :done(arm, chore) => page.prose("{arm.label} {descriptions.success(chore)}")
    :botched(arm, chore) => {
      page.prose("{arm.label} {descriptions.mishap(chore)} That will need doing again.")
      @say(edit page, Prompt { cue: :botches, arm })
    }
    :wronged(arm, grievance) => {
      page.prose("{arm.label} will remember {complaint(grievance.wrong)}.")
      @say(edit page, Prompt { cue: :wronged, arm })
    }
    :reacted(arm, reaction) => @react(edit page, arm, reaction)
    :dropped_off(arm) => {
      @say(edit page, Prompt { cue: :drops_off, arm })
      page.prose("{arm.label} curls up and drops off.")
    }
    :nap_refused(nap) => page.prose("Only one arm sleeps at a time, and {reports.sleeper(nap)}.")
    :woke(arm) => {
      page.prose("{arm.label} wakes up, as good as new.")
      @say(edit page, Prompt { cue: :wakes, arm })
    }
    :visitor_arrived(visitor) => page.prose(descriptions.arrival(visitor))
    :visitor_pleased(visitor) => page.prose(descriptions.thanks(visitor))
    :visitor_gave_up(visitor) => page.prose(descriptions.departure(visitor))
    :shift_ended(shift, weary, marks) => reports.end_of_shift(edit page, shift, weary, marks)
    :week_ended(standing) => @judge_week(edit page, standing)
    :day_began(now) => reports.morning(edit page, now)
    :story_went_on(trouble, now) => {
      page.gap()
      @say(edit page, Prompt { cue: :story, topic: "{trouble.name} {now.clock()}" })
    }
    :idled => @fill_silence(edit page, situation.body)
    :stove_went_out => page.prose("The stove ticks, sighs and goes out.")
    :got_thirsty => page.prose("Your beak is dry. No arm rests properly while you want your tea.")
    :cat_got_hungry => page.prose("The cat, who is hungry, sits down on the paperwork.")
    :train_offered(service) => page.prose("Ting-ting! The junction is offering {service.label}.")
    :train_diverted(service) =>
      page.prose("The bell gives up. They've sent {service.label} another way.")
    :train_held_up(service) =>
      page.prose("{capitalized(service.label)} stands at the signal, whistling.")
    :train_in_sight(service) => {
      page.prose("Here comes {service.label}.")
      @say(edit page, Prompt { cue: :train, topic: service.name })
    }
    :train_wants_token(service) =>
      page.prose("{capitalized(service.label)} waits under the window for its token.")
    :train_passed(service, turns_late) => {
      timing = if turns_late == 0 {
        "on time"
      } else {
        "{turns_late * minutes_per_turn} minutes late"
      }

      page.prose("{capitalized(service.label)} is through, {timing}. The levers go back.")
    }
  }
}

// Has an arm start an exchange, with each blank, such as $job, filled in.
fn Narrator.say(edit self, edit page: Page, prompt: Prompt, blanks: [(Str, Str)] = []) {
  for speech in @prompter.deal(prompt, edit @rng) {
    var words = copy speech.words
    for (blank, filling) in blanks { words = words.replace(blank, filling) }
    page.entry(speech.speaker.label, words)
  }
}

fn Narrator.tell_job(edit self, edit page: Page, settlement: Settlement, situation: Situation) {
  claim if settlement.auction.winner is none { reports.bids(auction: settlement.auction) called }

  auction = settlement.auction
  task = auction.job.chore.wish
  announce(edit page, task, auction.job.call)
  match (auction.winner, settlement.trade) {
    (none, _) => @tell_refusal(edit page, task, auction, situation)
    (some(_), some(trade)) => @tell_trade(edit page, trade, auction, situation.body)
    (some(winner), none) => @tell_win(edit page, winner, auction, situation.body)
  }
}

fn Narrator.tell_relief(
  edit self,
  edit page: Page,
  holder: Arm,
  lever: Lever,
  auction: Auction,
  situation: Situation,
) {
  claim if auction.winner is none { reports.bids(auction: auction) called }

  task = reports.relief_task(holder, lever)
  announce(edit page, task, auction.job.call)
  if auction.winner is some(winner) {
    @tell_win(edit page, winner, auction, situation.body)
  } else {
    @tell_refusal(edit page, task, auction, situation)
    page.prose("{holder.label} keeps hold.")
  }
}

fn announce(edit page: Page, task: Str, call: Call?) {
  page.gap()
  page.entry("You", match call {
    some(Call { arm, tone: :asked }) => "{arm.label}, would you {task}?"
    some(Call { arm, tone: :ordered }) => "{arm.label}! {capitalized(task)}. At once."
    none => "Somebody {task}."
  })
}

// Every loser speaks up about a job that nobody takes.
fn Narrator.tell_refusal(
  edit self,
  edit page: Page,
  task: Str,
  auction: Auction,
  situation: Situation,
) {
  claim reports.bids(auction: auction) called

  for arm in losers_of(auction) { @hold_back(edit page, auction, arm, situation.body) }
  page.prose("Nobody will {task}:")
  reports.bids(edit page, auction)
  advice.give(edit page, task, auction, situation)
}

// Only one loser speaks before the winner does, and perhaps a keen rival after.
fn Narrator.tell_win(edit self, edit page: Page, winner: Arm, auction: Auction, body: Body) {
  named = auction.job.call?.arm
  losers = losers_of(auction)
  rival = losers.first_where(arm => is_keen(auction, arm))
  others = losers.filter(arm => not is_keen(auction, arm) and auction.bid(arm) != :busy)
  speaker = match named {
    some(arm) => if arm == winner or arm == rival { none } else { named }
    none => @rng.choice(others)
  }

  if speaker is some(arm) { @hold_back(edit page, auction, arm, body) }
  @take_job(edit page, auction, winner)
  if rival is some(arm) and (arm == named or @rng.chance(0.6)) {
    blanks = [("$job", auction.job.chore.noun), ("$other", winner.label)]
    @say(edit page, Prompt { cue: :pipped, arm }, blanks)
  }
}

fn Narrator.tell_trade(edit self, edit page: Page, trade: Trade, auction: Auction, body: Body) {
  if auction.job.call?.arm is some(named) and named != auction.winner {
    @hold_back(edit page, auction, named, body)
  }

  if auction.bid(trade.debtor) is :able(motives) and motives.liking < 0 {
    @hold_back(edit page, auction, trade.debtor, body)
  }

  blanks = [
    ("$job", auction.job.chore.noun),
    ("$thing", trade.in_return.noun),
    ("$other", trade.taker.label),
  ]
  @say(edit page, Prompt { cue: :proposes, arm: trade.debtor }, blanks)
  @say(edit page, Prompt { cue: :agrees, arm: trade.taker })
}

// The arms that didn't get the job, though they can reach it or were named for it.
fn losers_of(auction: Auction) -> List<Arm> {
  named = auction.job.call?.arm
  Arm.all.filter(arm => {
    arm != auction.winner and (arm == named or auction.bid(arm) != :out_of_reach)
  })
}

fn is_keen(auction: Auction, arm: Arm) -> Bool {
  auction.bid(arm) is :able(motives) and motives.liking > 0 and motives.willingness() > 0
}

fn Narrator.hold_back(edit self, edit page: Page, auction: Auction, arm: Arm, body: Body) {
  chore = auction.job.chore
  match auction.bid(arm) {
    :out_of_reach => @say(edit page, Prompt { cue: :too_far, arm })
    :asleep => @say(edit page, Prompt { cue: :asleep, arm })
    :busy => @say(edit page, Prompt { cue: :busy, arm })
    :tied(lever) => @say(edit page, Prompt { cue: :tied, arm }, [("$thing", lever.label)])
    :able(motives) => if motives.grudges < 0 {
      // `body` is as the whole wish left it, so it may have grievances that came after this bid.
      @brood(edit page, arm, body.temper(arm).memory.unforgiven()[..motives.open_grievances()])
    } else if motives.old_scores < 0 {
      @say(edit page, Prompt { cue: :rakes_up, arm })
    } else if motives.liking < 0 {
      @say(edit page, Prompt { cue: :dislikes, arm, topic: chore.name })
    } else if motives.tiredness <= -2 {
      @say(edit page, Prompt { cue: :tired, arm })
    } else {
      @say(edit page, Prompt { cue: :offers, arm }, [("$job", chore.noun)])
    }
  }
}

fn Narrator.fill_silence(edit self, edit page: Page, body: Body) {
  if @rng.choice(body.sulkers()) is some(arm) and @rng.chance(0.3) {
    @brood(edit page, arm, body.temper(arm).memory.unforgiven())
  } else {
    @say(edit page, Prompt { cue: :idle })
  }
}

fn Narrator.brood(edit self, edit page: Page, arm: Arm, grievances: [Grievance]) {
  if @rng.choice(grievances) is some(grievance) {
    @say(edit page, Prompt { cue: :resents, arm }, [("$thing", reports.recollection(grievance))])
  }
}

fn Narrator.judge_week(edit self, edit page: Page, standing: Standing) {
  page.gap()
  page.prose("END OF THE WEEK. The arms draw up round the stove to vote.")
  for arm in Arm.all {
    if standing.objection(arm) is some(objection) {
      cue: Cue = if objection.open > 0 { :votes_unappeased } else { :votes_fed_up }
      @say(edit page, Prompt { cue, arm }, [("$thing", reports.recollection(objection.recalled))])
      page.prose("{arm.label} votes against you.")
    } else {
      @say(edit page, Prompt { cue: :votes_for, arm })
      page.prose("{arm.label} votes for you.")
    }
  }

  page.gap()
  reports.totals(edit page, standing)
  page.gap()
  ending = standing.ending()
  page.prose(ending.heading)
  page.prose(descriptions.closing(ending))
  @say(edit page, Prompt { cue: :ending, topic: ending.name })
}

fn Narrator.react(edit self, edit page: Page, arm: Arm, reaction: Reaction) {
  (cue, outcome): (Cue, Text) = match reaction {
    :forgave(grievance) => (:forgives, "gets over {complaint(grievance.wrong)}")
    :nothing_to_forgive => (:blameless, "has nothing to forgive")
    :too_soon => (:too_soon, "will only hear one apology in an hour")
    :cheered => (:thanked, "will be keener for the next job")
    :suspicious => (:suspicious, "has done nothing new to be thanked for")
    :ate(none) => (:eats, "is as good as new")
    :ate(some(grievance)) =>
      (:eats, "is as good as new, and gets over {complaint(grievance.wrong)}")
  }

  @say(edit page, Prompt { cue, arm })
  page.prose("{arm.label} {outcome}.")
}

fn complaint(wrong: Wrong) -> Text {
  match wrong {
    :pressed(chore) => "being made to {chore.wish}"
    :lumbered(_) => "getting the dirty work again"
    :overworked(_, idler) => "doing so much more than {idler.label}"
    :let_down(chore, debtor) => "{debtor.label}'s broken promise about {chore.noun}"
    :left_holding(lever) => "being left so long on {lever.label}"
    :passed_over(chore, favorite) => "losing {chore.noun} to {favorite.label}"
  }
}

fn Narrator.take_job(edit self, edit page: Page, auction: Auction, arm: Arm) {
  chore = auction.job.chore
  :able(motives) = auction.bid(arm) else panic("only an able arm wins a job")
  prompt = match auction.job.call {
    some(call) if call == Call { arm, tone: :ordered } => Prompt { cue: :obeys, arm }
    _ if motives.liking > 0 => Prompt { cue: :loves, arm, topic: chore.name }
    _ if motives.liking < 0 or motives.willingness() <= motives.call => Prompt {
      cue: :gives_in,
      arm,
    }
    _ if motives.call > 0 => Prompt { cue: :flattered, arm }
    else => Prompt { cue: :accepts, arm }
  }

  @say(edit page, prompt, [("$job", chore.noun)])
}

fn Narrator.pass_along(edit self, edit page: Page, relay: Relay) {
  page.prose(journey(relay))
  if relay.feud is some(Feud { sulker, target }) {
    page.prose(
      if relay.is_detour {
        "That's to avoid it going between {sulker.label} and {target.label}."
      } else {
        "There's no way round {sulker.label} and {target.label}, who touch as little as they can."
      }
    )
    @say(edit page, Prompt { cue: :snubs, arm: sulker }, [("$other", target.label)])
  } else if relay.route.size > 1 {
    at = @rng.below(relay.route.size - 1)
    blanks = [("$thing", relay.thing.label), ("$other", relay.route[at + 1].label)]
    @say(edit page, Prompt { cue: :passes, arm: relay.route[at] }, blanks)
  }
}

fn journey(relay: Relay) -> Text {
  first = relay.route[0]
  last = relay.route[relay.route.size - 1]
  thing = relay.thing.label
  var clearing = List<Text>(), steps = List<Text>()
  for (arm, other) in relay.set_aside {
    if arm == first {
      steps.push("puts down {other.label}")
    } else {
      clearing.push("{arm.label} puts down {other.label}")
    }
  }

  match relay.lifted_from {
    some(place) if first == last => steps.push("takes {thing} from beside {place.label}")
    some(_) => steps.append(["finds {thing}", "passes it to {last.label}"])
    none => steps.push("passes {thing} to {last.label}")
  }

  var text = "{first.label} {listed(steps)}"
  if relay.route.size > 2 {
    text.add(", by way of {listed(relay.route[1..relay.route.size - 1].map(arm => "{arm.label}"))}")
  }

  if clearing.is_empty() { "{text}." } else { "{listed(clearing)}. {text}." }
}
