// Why Lawler's method skips no set. For any outage, there's one series of picks that takes the
// first option that the outage allows at every choice. Until its set is listed, a candidate leads
// to it.
part of listing

// What's left to choose after some picks, and the events so far.
spec data Point { choices: List<Choice>, events: List<Size> }

spec fn walk(catalog: Catalog, picks: [Size]) -> Point? {
  decreases picks.size

  pick = picks.last() else return Point {
    choices: [try catalog.first_choices.get(catalog.graph.nodes.size - 1)],
    events: [],
  }

  point = try walk(catalog, picks[..picks.size - 1])
  after(catalog, point, try options_at(catalog, point).get(pick))
}

spec fn options_at(catalog: Catalog, point: Point) -> [Option] {
  choice = point.choices.last() else return []
  catalog.options(choice) else []
}

spec fn after(catalog: Catalog, point: Point, option: Option) -> Point {
  others = point.choices[..max(point.choices.size - 1, 0)]
  choices = if option.rest.id == yes { others } else { others + [option.rest] }
  match catalog.first_choices.get(option.leaf) {
    some(inner) => Point { choices: choices + [inner], events: point.events }
    none => Point { choices, events: point.events + [option.leaf] }
  }
}

// The outage has all of the events so far, and a way to make each of the choices that are left.
spec fn is_open(catalog: Catalog, point: Point, failed: [Size]) -> Bool {
  all_happen(catalog.graph, point.events, failed)
    and every choice in point.choices { catalog.fits(choice, failed) }
}

// The picks but the last suit the outage, and it allows none of the options that the last passes
// over.
spec fn leads_on(catalog: Catalog, picks: [Size], failed: [Size]) -> Bool {
  opaque
  picks.size > 0
    and walk(catalog, picks[..picks.size - 1]) is some(point)
    and is_open(catalog, point, failed)
    and every at, option in options_at(catalog, point) {
      at >= picks[picks.size - 1] or not catalog.allows(option, failed)
    }
}

spec fn picks_of(listed_picks: [List<Size>], candidate: Candidate) -> [Size] {
  Departure { parent, at } = candidate.departure else return [0]
  departing(listed_picks.get(parent) else [], at)
}

spec fn departing(picks: [Size], at: Int) -> [Size] {
  if 0 <= at < picks.size and Size.of(picks[at] + 1) is some(next) {
    picks[..at] + [next]
  } else {
    []
  }
}

spec fn departs_from(candidate: Candidate, listed: Int) -> Bool {
  if candidate.departure is some(departure) { departure.parent < listed }
}

spec fn Lister.has_right_options(self) -> Bool {
  every choice, options in @options {
    @catalog.options(choice) is some(right) and identical(options, right)
  }
}

spec fn pads(picks: [Size], given: [Size]) -> Bool {
  picks.size >= given.size and every at, pick in picks {
    pick == if at < given.size { given[at] } else { 0 }
  }
}

spec fn ends_with(catalog: Catalog, picks: [Size], events: [Size]) -> Bool {
  walk(catalog, picks) is some(point) and point.choices.is_empty() and point.events == events
}

spec fn is_last_option(catalog: Catalog, before: [Size], pick: Size) -> Bool {
  opaque
  walk(catalog, before) is some(point) and pick + 1 >= options_at(catalog, point).size
}

// The candidates are the earlier ones, and one for each position in `from..to` that has a next
// option.
spec fn Lister.has_offered(self, earlier: [Candidate], picks: [Size], from: Int, to: Int) -> Bool {
  candidates = @candidates.items()
  (every candidate in earlier {
    any each in candidates { identical(each, candidate) }
  })
    and (every candidate in candidates { departs_from(candidate, @listed_picks.size + 1) })
    and every at, pick in picks {
      if from <= at < to {
        is_last_option(@catalog, picks[..at], pick)
          or any candidate in candidates { departs_at(candidate, @listed_picks.size, at) }
      }
    }
}

spec fn departs_at(candidate: Candidate, parent: Int, at: Int) -> Bool {
  candidate.departure is some(departure) and departure.parent == parent and departure.at == at
}

proof fn every_part_can_be_walked(catalog: Catalog, picks: [Size], end: Int) {
  require walk(catalog, picks) is not none and 0 <= end <= picks.size
  claim walk(catalog, picks[..end]) is not none
  decreases picks.size

  if end < picks.size {
    every_part_can_be_walked(catalog, picks[..picks.size - 1], end)
  }
}

// If a pick suits the outage then so does what's left after it. If not, the next option leads on.
// The catalog's claims cover any outage that fits in a List, which has room for 2^48 items.
proof fn one_pick(catalog: Catalog, picks: [Size], at: Int, failed: [Size]) {
  require catalog.is_whole() and 0 <= at < picks.size and walk(catalog, picks[..at + 1]) is not none
  require failed.size <= 1 << 48 and leads_on(catalog, picks[..at + 1], failed)
  claim (walk(catalog, picks[..at + 1]) is some(next) and is_open(catalog, next, failed))
    or (not is_last_option(catalog, picks[..at], picks[at])
      and leads_on(catalog, departing(picks, at), failed))
}

proof fn the_set_or_a_departure(
  catalog: Catalog,
  picks: [Size],
  events: [Size],
  from: Int,
  failed: [Size],
) {
  require catalog.is_whole() and ends_with(catalog, picks, events) and 0 <= from < picks.size
  require failed.size <= 1 << 48
    and leads_on(catalog, picks[..from + 1], failed)
    and every at in from + 1..picks.size { picks[at] == 0 }
  claim all_happen(catalog.graph, events, failed) or any at in from..picks.size {
    not is_last_option(catalog, picks[..at], picks[at])
      and leads_on(catalog, departing(picks, at), failed)
  }

  decreases picks.size - from

  every_part_can_be_walked(catalog, picks, from + 1)
  one_pick(catalog, picks, from, failed)
  if from + 1 < picks.size
      and walk(catalog, picks[..from + 1]) is some(next)
      and is_open(catalog, next, failed) {
    the_set_or_a_departure(catalog, picks, events, from + 1, failed)
  }
}
