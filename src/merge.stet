// Decides which side changed, by comparing each with the wording that they last agreed on.
import ./content { Wording }
import ./platform { Both, Platform }

pub type Disagreement =
  | both_changed
  | never_agreed  // The two differ, and there's no record to say which is newer.
  | interrupted   // The two differ, and a run that was copying one didn't finish.
  | removed_from(Platform)

pub type Decision = in_step | copy_to(Platform) | conflict(Disagreement)

// A side is none if it has no such entry, and `agreed` is none if the two have never matched.
pub fn decide(sides: Both<Wording?>, agreed: Wording?) -> Decision {
  claim (result is :in_step) == (sides.android == sides.ios)

  // A side is written to exactly when it's unchanged and the other has new wording.
  claim every to: Platform {
    (result == :copy_to(to))
      == (sides.on(to) == agreed
        and sides.on(to.other()) is not none
        and sides.on(to.other()) != agreed)
  }

  // Two different edits are always a conflict.
  claim if sides.android != agreed and sides.ios != agreed and sides.android != sides.ios {
    result is :conflict(_)
  }

  if sides.android == sides.ios { return :in_step }

  if agreed is not none {
    if sides.android is none { return :conflict(:removed_from(:android)) }
    if sides.ios is none { return :conflict(:removed_from(:ios)) }
  }

  if sides.android == agreed { return :copy_to(:android) }
  if sides.ios == agreed { return :copy_to(:ios) }
  :conflict(if agreed is none { :never_agreed } else { :both_changed })
}
