// Looks for a way to fill a sheet's blank days that earns the stamps aimed at.
import ./aim { Aim }
import ./hiding { hiding_places }
import ./patterns { fits_pattern }
import ./puzzles { wanted_word }
import ./sheet { Sheet, alphabet, blank }
import ./vocabulary { Vocabulary }
import ./walk { Outcome, Walk }

// Most searches take a few dozen steps. One that's doomed by letters planned weeks ahead would take
// millions, so it may give up, though never with this few days to fill.
const few_blanks = 5

// Every plan gets this many steps before any gets more.
const first_allowance = 500

// Left to itself, a walk would hardly ever hit on her word. So there's a plan for each way to hide
// it, whose sheet has that word and the letter that splits it. Other aims need just one plan.
type Plan { sheet: Sheet, her_days: List<Int> = [], walk: Walk? = none, is_hard: Bool = false }

pub type Search { aim: Aim, plans: List<Plan>, max_steps: Int?, pub readonly steps: Int = 0 }

pub fn Search.new(sheet: Sheet, aim: Aim, max_steps: Int) -> Search {
  Search {
    aim,
    plans: if aim.secret_word { plans_to_hide(sheet) } else { [Plan { sheet }] },
    max_steps: if has_few_blanks(sheet) { none } else { max_steps },
  }
}

pub spec fn Search.may_give_up(self) -> Bool { @max_steps is not none }

pub fn has_few_blanks(sheet: Sheet) -> Bool {
  sheet.cells.count(cell => cell == blank) <= few_blanks
}

fn plans_to_hide(sheet: Sheet) -> List<Plan> {
  var plans = List<Plan>()
  for place in hiding_places(sheet) {
    for letter in alphabet {
      planned = place.sheet.with_letters([letter], [place.monday]) else continue
      if not planned.spells_out(wanted_word(sheet.month)) {
        plans.push(Plan { sheet: planned, her_days: place.days })
      }
    }
  }

  plans
}

// The month begins with `opening`, which must be whole words for the writer. Her word is hidden as
// early as it easily can be.
pub fn Search.finish(edit self, opening: [u8], words: Vocabulary) -> Outcome {
  claim if not (old self).may_give_up() { result is not :gave_up }

  var outcome = Outcome.impossible
  for is_second_round in [false, true] {
    for edit plan in @plans {
      if plan.is_hard != is_second_round { continue }
      if not fits_pattern(opening, plan.sheet.cells[..opening.size]) { continue }
      if @max_steps is some(most) and @steps >= most { return :gave_up }

      // A hard plan leaves half of the steps for other plans and other openings.
      before = plan.walk?.steps() else 0
      last_step = @max_steps.map(most => {
        before + if is_second_round { (most - @steps) / 2 } else { first_allowance }
      })

      if plan.walk is none {
        plan.walk = Walk(plan.sheet, plan.her_days, @aim, words.patterns)
      }

      edit walk = plan.walk else panic("the plan has just been given a walk")
      tried = walk.finish(opening, last_step, words.trie)
      @steps += walk.steps() - before
      match tried {
        :found(_) => return tried
        :gave_up if is_second_round => outcome = :gave_up
        :gave_up => plan.is_hard = true
        :impossible => {}
      }
    }
  }

  outcome
}
