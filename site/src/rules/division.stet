// Divides a text into listed words, as far as that can be done.
//
// A division is its list of cuts. The first is 0, and each of the others is where a word ends, so
// [0, 3, 7] reads "HOTMEAT" as "HOT MEAT".
import ./dictionary { Dictionary, Familiarity }

pub spec fn is_division(cuts: [Int], text: [u8], dictionary: Dictionary) -> Bool {
  cuts.size > 0
    and cuts[0] == 0
    and (every i in 0..cuts.size { 0 <= cuts[i] <= text.size })
    and (every i in 1..cuts.size {
      cuts[i - 1] < cuts[i] and dictionary.has(text[cuts[i - 1]..cuts[i]])
    })
}

// Says whether one of the division's pieces is this whole word.
pub spec fn includes(cuts: [Int], text: [u8], word: [u8]) -> Bool {
  any i in 1..cuts.size {
    0 <= cuts[i - 1] <= cuts[i] <= text.size and text[cuts[i - 1]..cuts[i]] == word
  }
}

pub proof fn words_cover_only_letters(cuts: [Int], index: Int, text: [u8], dictionary: Dictionary) {
  require is_division(cuts, text, dictionary) and 0 <= index < cuts.size
  claim every at in 0..cuts[index] { 'A' <= text[at] <= 'Z' }
  decreases index

  if index > 0 {
    words_cover_only_letters(cuts, index - 1, text, dictionary)
    word_is_letters(text, cuts[index - 1], cuts[index], dictionary)
  }
}

proof fn word_is_letters(text: [u8], from: Int, to: Int, dictionary: Dictionary) {
  require 0 <= from <= to <= text.size and dictionary.has(text[from..to])
  claim every at in from..to { 'A' <= text[at] <= 'Z' }

  prove every at in from..to { text[at] == text[from..to][at - from] }
}

// Says whether no word of the division runs across one of these places.
pub spec fn keeps_to(cuts: [Int], spaces: [Int]) -> Bool {
  every i in 1..cuts.size {
    every space in spaces { not (cuts[i - 1] < space < cuts[i]) }
  }
}

// A rival is another division that gets exactly as far.
pub spec fn is_rival(other: [Int], cuts: [Int], text: [u8], dictionary: Dictionary) -> Bool {
  is_division(other, text, dictionary) and other.last() == cuts.last()
}

// This chooses among the divisions that reach equally far, and has no say in how far that is.
pub data Taste {
  // These are the places where the writer meant a word to begin.
  intended_cuts: List<Int> = [],
  // If a division can include this word, it does.
  wanted: List<u8> = [],
}

// In a text of up to this many letters, no choice of words outweighs a cut or the wanted word.
const longest_tasteful_text = 100
const cost_of_ignoring_a_cut = 1_000
const reward_for_wanted_word = 1_000_000

fn Taste.cost(self, text: [u8], from: Int, to: Int, dictionary: Dictionary) -> Int {
  claim result == word_cost(text, from, to, dictionary, self)

  word = text[from..to]
  familiarity = dictionary.familiarity(word) else panic("only a listed word has a cost")
  ignored = @intended_cuts.count(cut => from < cut < to)
  reward = if word == @wanted { reward_for_wanted_word } else { 0 }
  familiarity.cost + ignored * cost_of_ignoring_a_cut - reward
}

type Route { cuts: List<Int>, cost: Int }

pub fn divide(text: [u8], dictionary: Dictionary, taste: Taste) -> List<Int> {
  // Every piece is a listed word.
  claim is_division(result, text, dictionary)

  // No other division gets farther. So if any covers the whole text, this one does.
  claim every other: List<Int> {
    if is_division(other, text, dictionary) { other[other.size - 1] <= result[result.size - 1] }
  }

  // Where a division that gets as far has the wanted word, so does this one.
  claim if text.size <= longest_tasteful_text and taste.intended_cuts.is_empty() {
    every other: List<Int> {
      if is_rival(other, result, text, dictionary) and includes(other, text, taste.wanted) {
        includes(result, text, taste.wanted)
      }
    }
  }

  // Where a division that gets as far keeps to the writer's spaces, so does this one.
  claim if text.size <= longest_tasteful_text and taste.wanted.is_empty() {
    every other: List<Int> {
      if is_rival(other, result, text, dictionary) and keeps_to(other, taste.intended_cuts) {
        keeps_to(result, taste.intended_cuts)
      }
    }
  }

  // routes[n] is the best way to divide the first n letters, if there's any.
  var routes: List<Route?> = [Route { cuts: [0], cost: 0 }]
  var farthest: List<Int> = [0]
  for end in 1..=text.size {
    // Every route so far is a true division.
    invariant routes.size == end and are_routes(routes, text, dictionary)

    // No place that words can reach has been passed over.
    invariant misses_none(routes, text, dictionary)
    invariant every at in 0..routes.size { routes[at] is none or at <= farthest[farthest.size - 1] }

    // Each route is the cheapest way to where it ends.
    invariant are_cheapest(routes, text, dictionary, taste)
    invariant routes[farthest[farthest.size - 1]] is some(kept) and kept.cuts == farthest

    route = best_route_to(end, routes, text, dictionary, taste)
    if route is some(found) { farthest = found.cuts }
    routes.push(route)
  }

  prove every other: List<Int> {
    if is_division(other, text, dictionary) { routes[other[other.size - 1]] is not none }
  } by {
    if is_division(other, text, dictionary) {
      every_cut_has_a_route(other, other.size - 1, routes, text, dictionary)
    }
  }

  prove every other: List<Int> {
    if is_rival(other, farthest, text, dictionary) {
      cost_of(farthest, text, dictionary, taste) <= cost_of(other, text, dictionary, taste)
        and is_priced_fairly(other, text, dictionary, taste)
    }
  } by {
    if is_rival(other, farthest, text, dictionary) {
      no_division_is_cheaper(other, routes, text, dictionary, taste)
      prices_are_fair(other, text, dictionary, taste)
    }
  }

  proof prices_are_fair(farthest, text, dictionary, taste)
  farthest
}

// Tries each word that could end at `end`, after a route to where it begins.
fn best_route_to(
  end: Int,
  routes: [Route?],
  text: [u8],
  dictionary: Dictionary,
  taste: Taste,
) -> Route? {
  proved require routes.size == end <= text.size and are_routes(routes, text, dictionary)
  claim if result is some(route) { leads_to(end, route, text, dictionary) }
  proved require are_cheapest(routes, text, dictionary, taste)
  claim if result is some(route) {
    is_cheapest(route, end, end, routes, text, dictionary, taste)
  }

  claim if result is none {
    every start in 0..end {
      routes[start] is none or not dictionary.has(text[start..end])
    }
  }

  var best: Route? = none
  for start in 0..end {
    invariant if best is some(route) {
      is_cheapest(route, end, start, routes, text, dictionary, taste)
    }

    invariant if best is none {
      every earlier in 0..start {
        routes[earlier] is none or not dictionary.has(text[earlier..end])
      }
    }

    before = routes[start] else continue
    if not dictionary.has(text[start..end]) { continue }
    cost = before.cost + taste.cost(text, start, end, dictionary)
    if best is some(rival) and rival.cost <= cost { continue }
    best = Route { cuts: before.cuts + [end], cost }
  }

  best
}

spec fn leads_to(end: Int, route: Route, text: [u8], dictionary: Dictionary) -> Bool {
  is_division(route.cuts, text, dictionary) and route.cuts[route.cuts.size - 1] == end
}

spec fn are_routes(routes: [Route?], text: [u8], dictionary: Dictionary) -> Bool {
  every end in 0..routes.size {
    if routes[end] is some(route) { leads_to(end, route, text, dictionary) }
  }
}

// A listed word that begins at the end of one route always makes another.
spec fn misses_none(routes: [Route?], text: [u8], dictionary: Dictionary) -> Bool {
  0 < routes.size <= text.size + 1 and routes[0] is not none and every end in 1..routes.size {
    every start in 0..end {
      if routes[start] is not none and dictionary.has(text[start..end]) { routes[end] is not none }
    }
  }
}

proof fn every_cut_has_a_route(
  cuts: [Int],
  index: Int,
  routes: [Route?],
  text: [u8],
  dictionary: Dictionary,
) {
  require is_division(cuts, text, dictionary) and 0 <= index < cuts.size
  require routes.size == text.size + 1 and misses_none(routes, text, dictionary)
  claim routes[cuts[index]] is not none
  decreases index

  if index > 0 {
    every_cut_has_a_route(cuts, index - 1, routes, text, dictionary)
  }
}

spec fn word_cost(text: [u8], from: Int, to: Int, dictionary: Dictionary, taste: Taste) -> Int {
  if not (0 <= from <= to <= text.size) { return 0 }
  familiarity = dictionary.familiarity(text[from..to]) else return 0
  familiarity.cost
    + taste.intended_cuts.count(cut => from < cut < to) * cost_of_ignoring_a_cut
    - if text[from..to] == taste.wanted { reward_for_wanted_word } else { 0 }
}

spec fn cost_of(cuts: [Int], text: [u8], dictionary: Dictionary, taste: Taste) -> Int {
  if cuts.size < 2 { return 0 }
  cost_of(cuts[..cuts.size - 1], text, dictionary, taste)
    + word_cost(text, cuts[cuts.size - 2], cuts[cuts.size - 1], dictionary, taste)
}

// No last word that begins before `tried` gives a cheaper route to `end`.
spec fn is_cheapest(
  route: Route,
  end: Int,
  tried: Int,
  routes: [Route?],
  text: [u8],
  dictionary: Dictionary,
  taste: Taste,
) -> Bool {
  tried <= end <= text.size
    and tried <= routes.size
    and route.cost == cost_of(route.cuts, text, dictionary, taste)
    and every start in 0..tried {
      if routes[start] is some(before) and dictionary.has(text[start..end]) {
        route.cost <= before.cost + word_cost(text, start, end, dictionary, taste)
      }
    }
}

spec fn are_cheapest(routes: [Route?], text: [u8], dictionary: Dictionary, taste: Taste) -> Bool {
  every end in 0..routes.size {
    if routes[end] is some(route) {
      is_cheapest(route, end, end, routes, text, dictionary, taste)
    }
  }
}

proof fn no_division_is_cheaper(
  cuts: [Int],
  routes: [Route?],
  text: [u8],
  dictionary: Dictionary,
  taste: Taste,
) {
  require is_division(cuts, text, dictionary) and routes.size == text.size + 1
  require misses_none(routes, text, dictionary) and are_cheapest(routes, text, dictionary, taste)
  require routes[0] is some(first) and first.cost == 0
  claim routes[cuts[cuts.size - 1]] is some(route)
    and route.cost <= cost_of(cuts, text, dictionary, taste)
  decreases cuts.size

  if cuts.size > 1 {
    no_division_is_cheaper(cuts[..cuts.size - 1], routes, text, dictionary, taste)
  }
}

spec fn is_priced_fairly(cuts: [Int], text: [u8], dictionary: Dictionary, taste: Taste) -> Bool {
  cost = cost_of(cuts, text, dictionary, taste)
  penalty = if keeps_to(cuts, taste.intended_cuts) { 0 } else { cost_of_ignoring_a_cut }
  reward = if includes(cuts, text, taste.wanted) { reward_for_wanted_word } else { 0 }
  cuts.size > 0
    and (reward > 0 or cost >= penalty)
    and (penalty > 0 or cost <= Familiarity.inflected.cost * cuts[cuts.size - 1] - reward)
}

proof fn prices_are_fair(cuts: [Int], text: [u8], dictionary: Dictionary, taste: Taste) {
  require is_division(cuts, text, dictionary)
  claim is_priced_fairly(cuts, text, dictionary, taste)
  decreases cuts.size

  if cuts.size > 1 {
    prices_are_fair(cuts[..cuts.size - 1], text, dictionary, taste)
  }
}
