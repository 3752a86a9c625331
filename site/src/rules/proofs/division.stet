// The invariants and lemmas behind the claims of `divide`.
part of division

spec fn leads_to(end: Int, route: Route, text: [u8], dictionary: Dictionary) -> Bool {
  is_division(route.cuts, text, dictionary) and route.cuts[route.cuts.size - 1] == end
}

spec fn are_routes(routes: [Route?], text: [u8], dictionary: Dictionary) -> Bool {
  every end in 0..routes.size {
    if routes[end] is some(route) { leads_to(end, route, text, dictionary) }
  }
}

// A listed word that begins at the end of one route always makes another.
spec fn misses_none(routes: [Route?], text: [u8], dictionary: Dictionary) -> Bool {
  0 < routes.size <= text.size + 1 and routes[0] is not none and every end in 1..routes.size {
    every start in 0..end {
      if routes[start] is not none and dictionary.has(text[start..end]) { routes[end] is not none }
    }
  }
}

proof fn every_cut_has_a_route(
  cuts: [Int],
  index: Int,
  routes: [Route?],
  text: [u8],
  dictionary: Dictionary,
) {
  require is_division(cuts, text, dictionary) and 0 <= index < cuts.size
  require routes.size == text.size + 1 and misses_none(routes, text, dictionary)
  claim routes[cuts[index]] is not none
  decreases index

  if index > 0 {
    every_cut_has_a_route(cuts, index - 1, routes, text, dictionary)
  }
}

spec fn word_cost(text: [u8], from: Int, to: Int, dictionary: Dictionary, taste: Taste) -> Int {
  if not (0 <= from <= to <= text.size) { return 0 }
  familiarity = dictionary.familiarity(text[from..to]) else return 0
  familiarity.cost
    + taste.intended_cuts.count(cut => from < cut < to) * cost_of_ignoring_a_cut
    - if text[from..to] == taste.wanted { reward_for_wanted_word } else { 0 }
}

spec fn cost_of(cuts: [Int], text: [u8], dictionary: Dictionary, taste: Taste) -> Int {
  if cuts.size < 2 { return 0 }
  cost_of(cuts[..cuts.size - 1], text, dictionary, taste)
    + word_cost(text, cuts[cuts.size - 2], cuts[cuts.size - 1], dictionary, taste)
}

// No last word that begins before `tried` gives a cheaper route to `end`.
spec fn is_cheapest(
  route: Route,
  end: Int,
  tried: Int,
  routes: [Route?],
  text: [u8],
  dictionary: Dictionary,
  taste: Taste,
) -> Bool {
  tried <= end <= text.size
    and tried <= routes.size
    and route.cost == cost_of(route.cuts, text, dictionary, taste)
    and every start in 0..tried {
      if routes[start] is some(before) and dictionary.has(text[start..end]) {
        route.cost <= before.cost + word_cost(text, start, end, dictionary, taste)
      }
    }
}

spec fn are_cheapest(routes: [Route?], text: [u8], dictionary: Dictionary, taste: Taste) -> Bool {
  every end in 0..routes.size {
    if routes[end] is some(route) {
      is_cheapest(route, end, end, routes, text, dictionary, taste)
    }
  }
}

proof fn no_division_is_cheaper(
  cuts: [Int],
  routes: [Route?],
  text: [u8],
  dictionary: Dictionary,
  taste: Taste,
) {
  require is_division(cuts, text, dictionary) and routes.size == text.size + 1
  require misses_none(routes, text, dictionary) and are_cheapest(routes, text, dictionary, taste)
  require routes[0] is some(first) and first.cost == 0
  claim routes[cuts[cuts.size - 1]] is some(route)
    and route.cost <= cost_of(cuts, text, dictionary, taste)
  decreases cuts.size

  if cuts.size > 1 {
    no_division_is_cheaper(cuts[..cuts.size - 1], routes, text, dictionary, taste)
  }
}

// A division that lacks the wanted word pays in full for running across a space. One that keeps to
// the spaces pays no more than the rarest word's cost for each letter, less any reward.
spec fn is_priced_fairly(cuts: [Int], text: [u8], dictionary: Dictionary, taste: Taste) -> Bool {
  cost = cost_of(cuts, text, dictionary, taste)
  penalty = if keeps_to(cuts, taste.intended_cuts) { 0 } else { cost_of_ignoring_a_cut }
  reward = if includes(cuts, text, taste.wanted) { reward_for_wanted_word } else { 0 }
  cuts.size > 0
    and (reward > 0 or cost >= penalty)
    and (penalty > 0 or cost <= Familiarity.inflected.cost * cuts[cuts.size - 1] - reward)
}

proof fn prices_are_fair(cuts: [Int], text: [u8], dictionary: Dictionary, taste: Taste) {
  require is_division(cuts, text, dictionary)
  claim is_priced_fairly(cuts, text, dictionary, taste)
  decreases cuts.size

  if cuts.size > 1 {
    prices_are_fair(cuts[..cuts.size - 1], text, dictionary, taste)
  }
}

pub proof fn words_cover_only_letters(cuts: [Int], index: Int, text: [u8], dictionary: Dictionary) {
  require is_division(cuts, text, dictionary) and 0 <= index < cuts.size
  claim every at in 0..cuts[index] { 'A' <= text[at] <= 'Z' }
  decreases index

  if index > 0 { words_cover_only_letters(cuts, index - 1, text, dictionary) }
}
