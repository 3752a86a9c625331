// Divides a text into listed words, as far as that can be done.
//
// A division is its list of cuts. The first is 0, and each of the others is where a word ends, so
// [0, 3, 7] reads "HOTMEAT" as "HOT MEAT".
import ./dictionary { Dictionary, Familiarity }

part proofs/division

pub spec fn is_division(cuts: [Int], text: [u8], dictionary: Dictionary) -> Bool {
  cuts.size > 0
    and cuts[0] == 0
    and (every i in 0..cuts.size { 0 <= cuts[i] <= text.size })
    and (every i in 1..cuts.size {
      cuts[i - 1] < cuts[i] and dictionary.has(text[cuts[i - 1]..cuts[i]])
    })
}

// Says whether one of the division's pieces is this whole word.
pub spec fn includes(cuts: [Int], text: [u8], word: [u8]) -> Bool {
  any i in 1..cuts.size {
    0 <= cuts[i - 1] <= cuts[i] <= text.size and text[cuts[i - 1]..cuts[i]] == word
  }
}

// Says whether no word of the division runs across one of these places.
pub spec fn keeps_to(cuts: [Int], spaces: [Int]) -> Bool {
  every i in 1..cuts.size {
    every space in spaces { not (cuts[i - 1] < space < cuts[i]) }
  }
}

// A rival is another division that gets exactly as far.
pub spec fn is_rival(other: [Int], cuts: [Int], text: [u8], dictionary: Dictionary) -> Bool {
  is_division(other, text, dictionary) and other.last() == cuts.last()
}

// This chooses among the divisions that reach equally far, and has no say in how far that is.
pub data Taste {
  // These are the places where the writer meant a word to begin.
  intended_cuts: List<Int> = [],
  // If a division can include this word, it does.
  wanted: List<u8> = [],
}

// In a text of up to this many letters, no choice of words outweighs a cut or the wanted word.
const longest_tasteful_text = 100
const cost_of_ignoring_a_cut = 1_000
const reward_for_wanted_word = 1_000_000

fn Taste.cost(self, text: [u8], from: Int, to: Int, dictionary: Dictionary) -> Int {
  claim result == word_cost(text, from, to, dictionary, self)

  word = text[from..to]
  familiarity = dictionary.familiarity(word) else panic("only a listed word has a cost")
  ignored = @intended_cuts.count(cut => from < cut < to)
  reward = if word == @wanted { reward_for_wanted_word } else { 0 }
  familiarity.cost + ignored * cost_of_ignoring_a_cut - reward
}

type Route { cuts: List<Int>, cost: Int }

pub fn divide(text: [u8], dictionary: Dictionary, taste: Taste) -> List<Int> {
  // Every piece is a listed word.
  claim is_division(result, text, dictionary)

  // No other division gets farther. So if any covers the whole text, this one does.
  claim every other: List<Int> {
    if is_division(other, text, dictionary) { other[other.size - 1] <= result[result.size - 1] }
  }

  // Where a division that gets as far has the wanted word, so does this one.
  claim if text.size <= longest_tasteful_text and taste.intended_cuts.is_empty() {
    every other: List<Int> {
      if is_rival(other, result, text, dictionary) and includes(other, text, taste.wanted) {
        includes(result, text, taste.wanted)
      }
    }
  }

  // Where a division that gets as far keeps to the writer's spaces, so does this one.
  claim if text.size <= longest_tasteful_text and taste.wanted.is_empty() {
    every other: List<Int> {
      if is_rival(other, result, text, dictionary) and keeps_to(other, taste.intended_cuts) {
        keeps_to(result, taste.intended_cuts)
      }
    }
  }

  // routes[n] is the best way to divide the first n letters, if there's any.
  var routes: List<Route?> = [Route { cuts: [0], cost: 0 }]
  var farthest: List<Int> = [0]
  for end in 1..=text.size {
    // Every route so far is a true division.
    invariant routes.size == end and are_routes(routes, text, dictionary)

    // No place that words can reach has been passed over.
    invariant misses_none(routes, text, dictionary)
    invariant every at in 0..routes.size { routes[at] is none or at <= farthest[farthest.size - 1] }

    // Each route is the cheapest way to where it ends.
    invariant are_cheapest(routes, text, dictionary, taste)
    invariant routes[farthest[farthest.size - 1]] is some(kept) and kept.cuts == farthest

    route = best_route_to(end, routes, text, dictionary, taste)
    if route is some(found) { farthest = found.cuts }
    routes.push(route)
  }

  // Wherever a division ends there's a route, and `farthest` is the last of those.
  prove every other: List<Int> {
    if is_division(other, text, dictionary) { routes[other[other.size - 1]] is not none }
  } by {
    if is_division(other, text, dictionary) {
      // Any division can be followed along the routes, one word at a time.
      every_cut_has_a_route(other, other.size - 1, routes, text, dictionary)
    }
  }

  // No rival costs less, and one that suited the taste better would.
  prove every other: List<Int> {
    if is_rival(other, farthest, text, dictionary) {
      cost_of(farthest, text, dictionary, taste) <= cost_of(other, text, dictionary, taste)
        and is_priced_fairly(other, text, dictionary, taste)
    }
  } by {
    if is_rival(other, farthest, text, dictionary) {
      no_division_is_cheaper(other, routes, text, dictionary, taste)
      prices_are_fair(other, text, dictionary, taste)
    }
  }

  proof prices_are_fair(farthest, text, dictionary, taste)
  farthest
}

// Tries each word that could end at `end`, after a route to where it begins.
fn best_route_to(
  end: Int,
  routes: [Route?],
  text: [u8],
  dictionary: Dictionary,
  taste: Taste,
) -> Route? {
  proved require routes.size == end <= text.size and are_routes(routes, text, dictionary)
  proved require are_cheapest(routes, text, dictionary, taste)
  claim if result is some(route) {
    leads_to(end, route, text, dictionary)
      and is_cheapest(route, end, end, routes, text, dictionary, taste)
  }

  claim if result is none {
    every start in 0..end {
      routes[start] is none or not dictionary.has(text[start..end])
    }
  }

  var best: Route? = none
  for start in 0..end {
    invariant if best is some(route) {
      is_cheapest(route, end, start, routes, text, dictionary, taste)
    }

    invariant if best is none {
      every earlier in 0..start {
        routes[earlier] is none or not dictionary.has(text[earlier..end])
      }
    }

    before = routes[start] else continue
    if not dictionary.has(text[start..end]) { continue }
    cost = before.cost + taste.cost(text, start, end, dictionary)
    if best is some(rival) and rival.cost <= cost { continue }
    best = Route { cuts: before.cuts + [end], cost }
  }

  best
}
