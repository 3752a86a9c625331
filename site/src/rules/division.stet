// Divides a text into listed words, as far as that can be done.
//
// A division is its list of cuts. The first is 0, and each of the others is where a word ends, so
// [0, 3, 7] reads "HOTMEAT" as "HOT MEAT".
import ./dictionary { Dictionary }

pub spec fn is_division(cuts: [Int], text: [u8], dictionary: Dictionary) -> Bool {
  cuts.size > 0
    and cuts[0] == 0
    and (every i in 0..cuts.size { 0 <= cuts[i] <= text.size })
    and (every i in 1..cuts.size {
      cuts[i - 1] < cuts[i] and dictionary.has(text[cuts[i - 1]..cuts[i]])
    })
}

// Says whether one of the division's pieces is this whole word.
pub spec fn includes(cuts: [Int], text: [u8], word: [u8]) -> Bool {
  any i in 1..cuts.size {
    0 <= cuts[i - 1] <= cuts[i] <= text.size and text[cuts[i - 1]..cuts[i]] == word
  }
}

pub proof fn words_cover_only_letters(cuts: [Int], index: Int, text: [u8], dictionary: Dictionary) {
  require is_division(cuts, text, dictionary) and 0 <= index < cuts.size
  claim every at in 0..cuts[index] { 'A' <= text[at] <= 'Z' }
  decreases index

  if index > 0 {
    words_cover_only_letters(cuts, index - 1, text, dictionary)
    word_is_letters(text, cuts[index - 1], cuts[index], dictionary)
  }
}

proof fn word_is_letters(text: [u8], from: Int, to: Int, dictionary: Dictionary) {
  require 0 <= from <= to <= text.size and dictionary.has(text[from..to])
  claim every at in from..to { 'A' <= text[at] <= 'Z' }

  prove every at in from..to { text[at] == text[from..to][at - from] }
}

// This chooses among the divisions that reach equally far, and has no say in how far that is.
pub data Taste {
  // These are the places where the writer meant a word to begin.
  intended_cuts: List<Int> = [],
  // If a division can include this word, it does.
  wanted: List<u8> = [],
}

const cost_of_ignoring_a_cut = 100
const reward_for_wanted_word = 10_000

fn Taste.cost(self, text: [u8], from: Int, to: Int, dictionary: Dictionary) -> Int {
  word = text[from..to]
  familiarity = dictionary.familiarity(word) else panic("only a listed word has a cost")
  ignored = @intended_cuts.count(cut => from < cut < to)
  reward = if word == @wanted { reward_for_wanted_word } else { 0 }
  familiarity.cost + ignored * cost_of_ignoring_a_cut - reward
}

type Route { cuts: List<Int>, cost: Int }

pub fn divide(text: [u8], dictionary: Dictionary, taste: Taste) -> List<Int> {
  // Every piece is a listed word.
  claim is_division(result, text, dictionary)

  // No other division gets farther. So if any covers the whole text, this one does.
  claim every other: List<Int> {
    if is_division(other, text, dictionary) { other[other.size - 1] <= result[result.size - 1] }
  }

  // routes[n] is the best way to divide the first n letters, if there's any.
  var routes: List<Route?> = [Route { cuts: [0], cost: 0 }]
  var farthest: List<Int> = [0]
  for end in 1..=text.size {
    // Every route so far is a true division.
    invariant routes.size == end and are_routes(routes, text, dictionary)

    // No place that words can reach has been passed over.
    invariant misses_none(routes, text, dictionary)
    invariant every at in 0..routes.size { routes[at] is none or at <= farthest[farthest.size - 1] }

    route = best_route_to(end, routes, text, dictionary, taste)
    if route is some(found) { farthest = found.cuts }
    routes.push(route)
  }

  prove every other: List<Int> {
    if is_division(other, text, dictionary) { routes[other[other.size - 1]] is not none }
  } by {
    if is_division(other, text, dictionary) {
      every_cut_has_a_route(other, other.size - 1, routes, text, dictionary)
    }
  }

  farthest
}

// Tries each word that could end at `end`, after a route to where it begins.
fn best_route_to(
  end: Int,
  routes: [Route?],
  text: [u8],
  dictionary: Dictionary,
  taste: Taste,
) -> Route? {
  proved require routes.size == end <= text.size and are_routes(routes, text, dictionary)
  claim if result is some(route) { leads_to(end, route, text, dictionary) }
  claim if result is none {
    every start in 0..end {
      routes[start] is none or not dictionary.has(text[start..end])
    }
  }

  var best: Route? = none
  for start in 0..end {
    before = routes[start] else continue
    if not dictionary.has(text[start..end]) { continue }
    cost = before.cost + taste.cost(text, start, end, dictionary)
    if best is some(rival) and rival.cost <= cost { continue }
    best = Route { cuts: before.cuts + [end], cost }
  }

  best
}

spec fn leads_to(end: Int, route: Route, text: [u8], dictionary: Dictionary) -> Bool {
  is_division(route.cuts, text, dictionary) and route.cuts[route.cuts.size - 1] == end
}

spec fn are_routes(routes: [Route?], text: [u8], dictionary: Dictionary) -> Bool {
  every end in 0..routes.size {
    if routes[end] is some(route) { leads_to(end, route, text, dictionary) }
  }
}

// A listed word that begins at the end of one route always makes another.
spec fn misses_none(routes: [Route?], text: [u8], dictionary: Dictionary) -> Bool {
  0 < routes.size <= text.size + 1 and routes[0] is not none and every end in 1..routes.size {
    every start in 0..end {
      if routes[start] is not none and dictionary.has(text[start..end]) { routes[end] is not none }
    }
  }
}

proof fn every_cut_has_a_route(
  cuts: [Int],
  index: Int,
  routes: [Route?],
  text: [u8],
  dictionary: Dictionary,
) {
  require is_division(cuts, text, dictionary) and 0 <= index < cuts.size
  require routes.size == text.size + 1 and misses_none(routes, text, dictionary)
  claim routes[cuts[index]] is not none
  decreases index

  if index > 0 {
    every_cut_has_a_route(cuts, index - 1, routes, text, dictionary)
  }
}
