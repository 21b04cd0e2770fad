// Getting a thing to the arm that needs it, from arm to arm if need be.
import ./arms { Arm, can_meet, reaches }
import ./cabin { Place, Thing }
import ./hands { Hands, has_same_levers, keeps_levers }

// `sulker` has a grievance against `target`, and would rather not deal with it.
pub data Feud { sulker: Arm, target: Arm }

pub data Relay {
  thing: Thing,
  lifted_from: Place?,  // This is none if the first arm already had the thing.
  route: List<Arm>,
  set_aside: List<(Arm, Thing)>,
  feud: Feud?,      // A feud on the shortest route.
  is_detour: Bool,  // Whether the route goes round that feud.
}

// Takes the shortest route that avoids every feud, or if there's none, the shortest of all.
pub fn fetch(edit hands: Hands, thing: Thing, to: Arm, feuds: [Feud]) -> Relay {
  proved require hands.lever_of(to) is none
  claim keeps_levers(old hands, hands) and has_same_levers(old hands, hands)
  claim hands.grip(to) == :thing(thing)

  // The arms that pass it along aren't left holding it.
  claim every arm: Arm {
    if arm != to and (old hands).grip(arm) == :empty { hands.grip(arm) == :empty }
  }

  direct = shortest_route(hands, thing, to, [])
    else panic("the arms that can't hold a lever link every place where a thing may lie")
  feud = feud_along(direct, feuds)
  detour = if feud is none { none } else { shortest_route(hands, thing, to, feuds) }
  is_detour = detour is not none
  route = detour else direct

  is_held = hands.holder(:thing(thing)) is not none
  lifted_from: Place? = if is_held { none } else { hands.resting_place(thing) }
  var set_aside = List<(Arm, Thing)>()
  for at, arm in route {
    invariant has_same_levers(old hands, hands)
    invariant if at == 0 { hands == old hands } else { hands.grip(route[at - 1]) == :thing(thing) }
    invariant every other: Arm {
      if at > 0 and other != route[at - 1] and (old hands).grip(other) == :empty {
        hands.grip(other) == :empty
      }
    }

    if at == 0 and is_held { continue }
    if hands.put_down(arm) is some(other) { set_aside.push((arm, other)) }
    if at == 0 { hands.pick_up(arm, thing) } else { hands.pass(route[at - 1], arm) }
  }

  Relay { thing, lifted_from, route, set_aside, feud, is_detour }
}

fn feud_between(one: Arm, other: Arm, feuds: [Feud]) -> Feud? {
  feuds.first_where(feud => {
    (feud.sulker, feud.target) == (one, other) or (feud.sulker, feud.target) == (other, one)
  })
}

fn feud_along(route: [Arm], feuds: [Feud]) -> Feud? {
  for at in 1..route.size {
    if feud_between(route[at - 1], route[at], feuds) is some(feud) { return feud }
  }

  none
}

fn can_start(hands: Hands, thing: Thing, arm: Arm) -> Bool {
  if hands.holder(:thing(thing)) is some(holder) { return arm == holder }
  reaches(arm, hands.resting_place(thing))
}

// Each arm can meet the next, none has a lever, and the last is `to`.
spec fn is_chain(route: [Arm], hands: Hands, to: Arm) -> Bool {
  route.last() == to
    and (every arm in route { hands.lever_of(arm) is none })
    and every at in 1..route.size {
      route[at - 1] != route[at] and can_meet(route[at - 1], route[at])
    }
}

// Searches breadth first, back from `to`. Arms that hold levers take no part.
fn shortest_route(hands: Hands, thing: Thing, to: Arm, feuds: [Feud]) -> List<Arm>? {
  proved require hands.lever_of(to) is none
  claim if result is some(route) {
    is_chain(route, hands, to) and can_start(hands, thing, route[0])
  }

  var routes = Deque<List<Arm>>(), seen = Set.of([to])
  routes.push_back([to])
  while routes.pop_front() is some(route) {
    // Every route in the queue is a chain already, so whichever is returned is one.
    invariant every waiting in routes.items() {
      is_chain(waiting, hands, to) and seen.has(waiting[0])
    }

    nearest = route[0]
    if can_start(hands, thing, nearest) { return route }

    for arm in Arm.all {
      invariant every waiting in routes.items() {
        is_chain(waiting, hands, to) and seen.has(waiting[0])
      }

      invariant seen.has(nearest)

      if seen.has(arm) or hands.lever_of(arm) is not none or not can_meet(arm, nearest) { continue }
      if feud_between(arm, nearest, feuds) is not none { continue }
      seen.add(arm)
      routes.push_back([arm] + route)
    }
  }

  none
}
