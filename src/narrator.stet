// Puts events into words.
import ./bidding { Auction }
import ./events { Event }
import ./page { Page, capitalized, listed }
import ./relay { Relay }
import ./reports
import ./scenes
import ./shifts { minutes_per_turn }

pub fn narrate(edit page: Page, event: Event) {
  match event {
    :hitch(hitch) => page.prose(hitch.reason)
    :haggled(auction) => haggle(edit page, auction)
    :handed_over(lever, from, to) => page.prose("{from.label} hands {lever.label} to {to.label}.")
    :put_down(arm, thing) => page.prose("{arm.label} leaves {thing.label} by {arm.perch.label}.")
    :fetched(relay) => pass_along(edit page, relay)
    :done(arm, chore) => page.prose("{arm.label} sees to {chore.noun}.")
    :botched(arm, chore) => page.prose("{arm.label} botches {chore.noun}.")
    :visitor_arrived(visitor) => page.prose(scenes.arrival(visitor))
    :visitor_pleased(visitor) => page.prose(scenes.thanks(visitor))
    :visitor_gave_up(visitor) => page.prose(scenes.departure(visitor))
    :shift_ended(shift, body) => reports.end_of_shift(edit page, shift, body)
    :idled => page.prose("You gaze along the line.")
    :stove_went_out => page.prose("The stove ticks, sighs and goes out.")
    :got_thirsty => page.prose("Your beak is dry. No arm rests properly while you want your tea.")
    :cat_got_hungry => page.prose("The cat, who is hungry, sits down on the paperwork.")
    :train_offered(service) => page.prose("Ting-ting! The junction is offering {service.label}.")
    :train_diverted(service) =>
      page.prose("The bell gives up. They've sent {service.label} another way.")
    :train_held_up(service) =>
      page.prose("{capitalized(service.label)} stands at the signal, whistling.")
    :train_in_sight(service) => page.prose("Here comes {service.label}.")
    :train_wants_token(service) =>
      page.prose("{capitalized(service.label)} waits under the window for its token.")
    :train_passed(service, turns_late) => {
      timing = if turns_late == 0 {
        "on time"
      } else {
        "{turns_late * minutes_per_turn} minutes late"
      }

      page.prose("{capitalized(service.label)} is through, {timing}. The levers go back.")
    }
  }
}

fn haggle(edit page: Page, auction: Auction) {
  if auction.winner is none {
    page.prose("Nobody will {auction.job.chore.wish}:")
    reports.bids(edit page, auction)
  }
}

fn pass_along(edit page: Page, relay: Relay) {
  first = relay.route[0].label
  last = relay.route[relay.route.size - 1].label
  var text = ""
  if not relay.set_aside.is_empty() {
    text =
      listed(relay.set_aside.map(((arm, thing)) => "{arm.label} puts down {thing.label}")) + ". "
  }

  text.add(match relay.lifted_from {
    some(place) if relay.route.size == 1 =>
      "{first} takes {relay.thing.label} from beside {place.label}"
    some(_) => "{first} finds {relay.thing.label} and passes it to {last}"
    none => "{first} passes {relay.thing.label} to {last}"
  })

  if relay.route.size > 2 {
    text.add(", by way of {listed(relay.route[1..relay.route.size - 1].map(arm => "{arm.label}"))}")
  }

  page.prose("{text}.")
}
