// One sitting of the game: a line of text goes in, and lines of text come out.
import ./bidding { Auction }
import ./body { keeps_grievances }
import ./events { Event }
import ./game { Game }
import ./narrator { Narrator }
import ./page { Page, capitalized }
import ./reports
import ./trading { Settlement }
import ./wishes { Question }

pub type Session {
  game: Game,
  narrator: Narrator,
  auctions: List<(Text, Auction)> = [],  // Those of the last line that had any, for "why".
  pub readonly is_over: Bool = false,
}
  // Nothing that's typed makes an arm forget a grievance.
  claim every method { keeps_grievances(old @game.body, @game.body) }
  // Each line's turn is over before the next line is read.
  claim not @game.is_turn_used

pub fn Session.new(seed: Int) -> Session {
  Session { game: Game.new(seed), narrator: Narrator.new(seed) }
}

pub fn Session.opening(self) -> List<Text> {
  var page = Page.new()
  page.prose("EIGHT ARMS, EIGHT OPINIONS")
  page.gap()
  page.prose("""
    You are the signalman at Nether Wrackham, and an octopus. To be exact, you are the head.
    You can't lift a thing, but you can say what needs doing, and there are eight who might do it:
    """)
  page.gap()
  reports.cast(edit page)
  page.gap()
  reports.aim(edit page)
  page.gap()
  page.prose("Type a wish, such as \"make tea\". \"help\" has the rest.")
  page.gap()
  reports.prompt(edit page, @game)
  page.lines
}

pub fn Session.reply(edit self, line: Str) -> List<Text> {
  // All that comes of a wish, or of time passing, is narrated.
  claim after Game.grant returned happened { Narrator.tell(events: happened) called }
  claim after Game.end_turn returned happened { Narrator.tell(events: happened) called }

  // The arms are only given a line's wishes. One that's unclear or all questions changes nothing.
  claim before Game.grant(_, wish) {
    any wishes.parse returned asked { asked.has(:wish(wish)) }
  }

  claim if Game.grant never called { identical(@game, old @game) }

  // Nothing else in a line ends the game, and nor does anything that comes of it.
  claim @is_over == (old @is_over or wishes.is_quit(line))

  if wishes.is_quit(line) {
    @is_over = true
    return [""]
  }

  var page = Page.new(), has_haggled = false
  requests = wishes.parse(line) catch confusion {
    page.gap()
    @narrator.puzzle_over(edit page, confusion)
    []
  }

  for request in requests {
    page.gap()
    match request {
      :wish(wish) => {
        events = @game.grant(wish)
        for held in events.filter_map(event => auction_in(event)) {
          if not has_haggled { @auctions.clear() }
          has_haggled = true
          @auctions.push(held)
        }

        @narrator.tell(edit page, events, @game.situation())
      }
      :question(question) => answer(edit page, question, @game, @auctions)
    }
  }

  page.gap()
  aftermath = @game.end_turn()
  @narrator.tell(edit page, aftermath, @game.situation())
  page.gap()
  reports.prompt(edit page, @game)
  page.lines
}

// The auction that an event reports, and the task that it was for.
fn auction_in(event: Event) -> (Text, Auction)? {
  match event {
    :haggled(Settlement { auction, .. }) => (auction.job.chore.wish, auction)
    :relief_sought(holder, lever, auction) | :relief_found(holder, lever, auction) =>
      (reports.relief_task(holder, lever), auction)
    else => none
  }
}

fn answer(edit page: Page, question: Question, game: Game, auctions: [(Text, Auction)]) {
  match question {
    :help => reports.help(edit page)
    :look => reports.look(edit page, game)
    :cast => reports.roll_call(edit page, game)
    :grievances => reports.grievances(edit page, game.body)
    :about(arm) => reports.about(edit page, game, arm)
    :week => reports.week(edit page, game)
    :why => {
      if auctions.is_empty() { page.prose("There's been nothing to argue about yet.") }
      for (task, auction) in auctions {
        page.gap()
        page.prose("{capitalized(task)}:")
        reports.bids(edit page, auction)
      }
    }
    :who(job) => {
      page.prose("If you wished to {job.chore.wish}:")
      reports.bids(edit page, trading.negotiate(game.body, game.hands, job).auction)
    }
  }
}
