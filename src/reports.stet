// The plain facts that the head is shown, with no dialogue: the answers to its questions, the
// prompt, the bids, and the reports that begin and end a shift or a week.
import ./arms { Arm, liking, reaches, skill }
import ./bidding { Auction, Motives, keenness }
import ./body { Body, Nap }
import ./cabin { Chore, Lever, Place, Thing }
import ./game { Game }
import ./memory { Grievance }
import ./page { Page, capitalized, listed }
import ./probation { Objection, Standing, grievances_allowed, marks_needed, votes_needed }
import ./railway { Train }
import ./shifts { Shift, When, weekdays }
import ./troubles { trouble_on }

pub fn help(edit page: Page) {
  page.prose("Wish for things in your own words. Each line of wishes takes five minutes.")
  page.entry("Wish", "make tea / answer the bell and feed the cat / wait")
  page.entry("Trains", "answer the bell, set the road (every lever in turn), log the train")
  page.entry("Levers", "relieve Gus / Hilda, take over the gates")
  page.entry("Ask", "Beryl, make tea (sways her a little)")
  page.entry("Order", "Gus must stoke the stove (sways him a lot)")
  page.entry("Be kind", "thank Beryl / sorry, Gus / give Dot a shrimp")
  page.entry("Nap", "Gus, rest (or nap, or sleep: half an hour, one arm at a time)")
  page.prose("Questions take no time.")
  page.entry("week", "(or marks, or votes) how your probation is going")
  page.entry("why", "how the last jobs were settled")
  page.entry("who", "who would make tea?")
  page.entry("arms", "all eight at a glance")
  page.entry("Beryl", "(or any name) that arm's reach, likes, skills and grievances")
  page.entry("grudges", "everything that the arms hold against you, or each other")
  page.entry("look", "where everything is")
  page.entry("quit", "go home")
}

pub fn aim(edit page: Page) {
  page.prose("""
    You are on probation until Saturday. You need {marks_needed} marks from District Office, which
    gives up to 3 a shift for punctual trains and contented visitors. You also need the votes of six
    arms. An arm votes for you if it has no open grievance, and has had at most two this week,
    forgiven or not. "week" shows how you're doing.
    """)
}

pub fn week(edit page: Page, game: Game) {
  trouble(edit page, game.shift.now)
  standing = game.standing()
  for day, marks in standing.marks { page.entry(weekdays[day], marks.with_noun("mark", "marks")) }
  marks = standing.total_marks().with_noun("mark", "marks")
  page.prose("You have {marks} this week, and need {marks_needed}.")
  for arm in Arm.all {
    page.entry(arm.label, match standing.objection(arm) {
      some(objection) => "would vote against you, for {grounds(objection)}"
      none => "would vote for you"
    })
  }

  votes = standing.votes().with_noun("vote", "votes")
  page.prose("You would have {votes}, and need {votes_needed}.")
}

fn grounds(objection: Objection) -> Text {
  var reasons = List<Text>()
  if objection.open > 0 {
    reasons.push(objection.open.with_noun("open grievance", "open grievances"))
  }

  if objection.this_week > grievances_allowed {
    reasons.push("{objection.this_week} grievances this week, forgiven or not")
  }

  listed(reasons)
}

pub fn prompt(edit page: Page, game: Game) {
  needs = game.needs().map(chore => "{chore.wish}")
  if game.railway.train is some(train) { page.prose(progress(train, game)) }
  if game.doorstep.visit is some(visit) {
    turns_left = (visit.leaves_at - game.turns_played).with_noun("more turn", "more turns")
    page.prose("{capitalized(visit.visitor.label)} will wait {turns_left}.")
  }

  if game.body.nap is some(nap) { page.prose("{sleeper(nap)}.") }
  sulkers = game.body.sulkers()
  if not sulkers.is_empty() {
    page.prose("Sulking: {listed(sulkers.map(arm => "{arm.label}"))}.")
  }

  agenda = if needs.is_empty() { "Nothing to do but wait." } else { "To do: {needs.join("; ")}." }
  page.prose("[{game.shift.now.weekday()} {game.shift.now.clock()}] {agenda}")
}

pub fn sleeper(nap: Nap) -> Text { "{nap.arm.label} is asleep until {nap.until.clock()}" }

fn progress(train: Train, game: Game) -> Text {
  turns_left = train.in_sight_at() - game.turns_played
  state: Text = if train.stage is :running(_) {
    if train.lacks_token { "wants the token" } else { "is going by" }
  } else if game.hands.is_pulled(:signal) {
    "is on its way"
  } else if turns_left > 1 {
    "needs its levers held within {turns_left} turns"
  } else if turns_left == 1 {
    "needs its levers held this turn"
  } else {
    "is being kept waiting"
  }

  holders = Lever.all.filter_map(lever => {
    game.hands.holder(:lever(lever)).map(arm => "{arm.label} has the {lever.name}")
  })

  "{capitalized(train.service.label)} {state}."
    + if holders.is_empty() { "" } else { " {listed(holders)}." }
}

pub fn end_of_shift(edit page: Page, shift: Shift, body: Body, marks_this_week: Int) {
  page.gap()
  page.prose("END OF SHIFT, {shift.now.weekday()} at {shift.now.clock()}")
  delays = "{shift.late_trains} late, {shift.diverted_trains} sent another way"
  page.entry("Trains", "{shift.punctual_trains} on time, {delays}")
  page.entry("Visitors", "{shift.pleased_visitors} pleased, {shift.lost_visitors} not")
  page.entry("Jobs", Arm.all.map(arm => "{arm.label} {body.temper(arm).jobs}").join(", "))
  page.entry("Telegram", shift.verdict().telegram)
  royal: Text = if shift.was_royal_train_offered {
    ", with {shift.royal_marks()} for the Royal Train"
  } else {
    ""
  }

  page.entry(
    "Marks",
    "{shift.marks()} today{royal}, and {marks_this_week} of {marks_needed} this week",
  )
}

pub fn morning(edit page: Page, now: When) {
  page.gap()
  page.prose(
    "You sleep in the water butt. By morning the arms are rested, and remember everything."
  )
  if now.day % weekdays.size == 0 {
    page.prose(
      "District Office has mislaid your file, so you are on probation for another week,"
        + " on the same terms and with no marks yet."
    )
  }

  page.gap()
  trouble(edit page, now)
}

fn trouble(edit page: Page, now: When) {
  weekday = weekdays[now.day % weekdays.size]
  page.prose(match trouble_on(now.day) {
    some(today) => "{weekday}'s trouble is {today.label}. {today.rule}"
    none => "{weekday} has no trouble but the usual."
  })
}

pub fn totals(edit page: Page, standing: Standing) {
  page.entry("Marks", "{standing.total_marks()}, and you needed {marks_needed}")
  page.entry("Votes", "{standing.votes()}, and you needed {votes_needed}")
}

pub fn look(edit page: Page, game: Game) {
  for thing in Thing.all {
    page.entry(thing.name, match game.hands.holder(:thing(thing)) {
      some(arm) => "held by {arm.label}"
      none => "by {game.hands.resting_place(thing).label}"
    })
  }

  page.entry("shrimps", "{game.shrimps} in the jar")
}

pub fn cast(edit page: Page) {
  for arm in Arm.all { page.entry(arm.label, "{capitalized(arm.nature)}.") }
}

pub fn roll_call(edit page: Page, game: Game) {
  for arm in Arm.all { page.entry(arm.label, condition(game, arm)) }
}

fn condition(game: Game, arm: Arm) -> Text {
  temper = game.body.temper(arm)
  energy: Str = match temper.tiredness {
    0..=1 => "Fresh"
    2..=3 => "Warm"
    4..=7 => "Tired"
    else => "Worn out"
  }

  var text = "{energy}, {temper.jobs.with_noun("job", "jobs")} this shift"
  grudges = temper.memory.unforgiven().size
  if grudges > 0 {
    text.add(", nursing {grudges.with_noun("grudge", "grudges")}")
  }

  if temper.promise is some(promise) { text.add(", owing {promise.to.label} {promise.chore.noun}") }
  text + match game.hands.grip(arm) {
    :empty => if game.body.is_asleep(arm) { ", asleep." } else { "." }
    :thing(thing) => ", holding {thing.label}."
    :lever(lever) => ", holding {lever.label}."
  }
}

pub fn about(edit page: Page, game: Game, arm: Arm) {
  page.prose("{arm.label} {arm.nature}.")
  page.entry(
    "Reaches",
    listed(Place.all.filter(place => reaches(arm, place)).map(place => "{place.label}")),
  )
  chores_where(edit page, "Loves", chore => liking(arm, chore) == :loves)
  chores_where(edit page, "Dislikes", chore => liking(arm, chore) == :dislikes)
  chores_where(edit page, "Good at", chore => skill(arm, chore) == :deft)
  chores_where(edit page, "Bad at", chore => skill(arm, chore) == :clumsy)
  page.entry("Now", condition(game, arm))
  grievances_of(edit page, game.body, arm)
}

fn chores_where(edit page: Page, label: Str, applies: fn(Chore) -> Bool) {
  nouns = Chore.all.filter(applies).map(chore => "{chore.noun}")
  if not nouns.is_empty() { page.entry(label, listed(nouns)) }
}

pub fn grievances(edit page: Page, body: Body) {
  for arm in Arm.all { grievances_of(edit page, body, arm) }
  if body.tempers.all(temper => temper.memory.grievances.is_empty()) {
    page.prose("Nobody has a grievance. They're finding it a strain.")
  }
}

fn grievances_of(edit page: Page, body: Body, arm: Arm) {
  memory = body.temper(arm).memory
  for at, grievance in memory.grievances {
    note: Str = if at < memory.forgiven { " (Forgiven, not forgotten.)" } else { "" }
    page.entry(arm.label, "{recollection(grievance)}.{note}")
  }
}

// A grievance, as its arm tells it.
pub fn recollection(grievance: Grievance) -> Text {
  "On {grievance.when.weekday()} at {grievance.when.clock()} " + match grievance.wrong {
    :pressed(chore) => "I was made to {chore.wish}"
    :lumbered(chore) => "I got the dirty work again, and had to {chore.wish}"
    :overworked(chore, idler) => "I had to {chore.wish} while {idler.label} just lay there"
    :let_down(chore, debtor) => "I had to {chore.wish}, though {debtor.label} had promised to"
    :left_holding(lever) => "I had been left on {lever.label} for half an hour"
    :passed_over(chore, favorite) => "you gave {chore.noun} to {favorite.label}"
  }
}

pub fn relief_task(holder: Arm, lever: Lever) -> Text { "take {lever.label} from {holder.label}" }

// Accounts for all eight arms.
pub fn bids(edit page: Page, auction: Auction) {
  var too_far = List<Text>()
  for arm in Arm.all {
    match auction.bid(arm) {
      :out_of_reach => too_far.push(arm.label)
      :asleep => page.entry(arm.label, "is asleep")
      :busy => page.entry(arm.label, "is busy with another job until the next turn")
      :tied(lever) => page.entry(arm.label, "can't let go of {lever.label}")
      :able(motives) => {
        total = motives.willingness()
        page.entry(arm.label, "{verdict(auction, arm, total)} at {total}: {itemized(motives)}")
      }
    }
  }

  page.prose("{listed(too_far)} can't reach {auction.job.chore.place.label}.")
}

fn verdict(auction: Auction, arm: Arm, total: Int) -> Str {
  proved require total == keenness(auction.bid(arm))

  // When nobody takes a job, no arm is called willing.
  claim if auction.winner is none { result == "is unwilling" }
  claim (result == "is unwilling") == (total <= 0)
  claim (result == "is the most willing") == (auction.winner == arm)

  if auction.winner == arm {
    "is the most willing"
  } else if total > 0 {
    "is willing"
  } else {
    "is unwilling"
  }
}

// The motives besides zeal, each with its label.
fn parts(motives: Motives) -> List<(Str, Int)> {
  claim motives.zeal + result.sum(part => part.1) == keenness(:able(motives))

  [
    (if motives.liking > 0 { "loves it" } else { "dislikes it" }, motives.liking),
    ("tired", motives.tiredness),
    ("grudges", motives.grudges),
    ("old scores", motives.old_scores),
    ("thanked", motives.cheer),
    ("promised", motives.promise),
    ("offered a trade", motives.trade),
    ("named by you", motives.call),
  ]
}

fn itemized(motives: Motives) -> Text {
  var text = "zeal {motives.zeal}"
  for (label, weight) in parts(motives) {
    if weight != 0 {
      text.add(", {label} {if weight > 0 { "+" } else { "" }}{weight}")
    }
  }

  text
}
