// The stamps that a player is trying for. Every aim includes Delivered.
import ./verdict { Stamp, Verdict }

pub data Aim { monday_word: Bool = false, secret_word: Bool = false }

pub fn Aim.of(stamp: Stamp) -> Aim {
  claim every verdict: Verdict { result.is_met_by(verdict) == verdict.earns(stamp) }

  Aim { monday_word: stamp == :monday_word, secret_word: stamp == :secret_word }
}

pub fn Aim.is_met_by(self, verdict: Verdict) -> Bool {
  verdict.earns(:delivered)
    and (not @monday_word or verdict.earns(:monday_word))
    and (not @secret_word or verdict.earns(:secret_word))
}
