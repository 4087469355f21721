// A round that threw every trial away would never score one unfairly. These proofs rule that out,
// by playing a round on a screen that keeps up, with any gaps between its frames of up to 100 ms.
// The page doesn't call them.
part of round

pub fn after_steady_frames(trial: Trial, wait: Wait, gaps: [Size]) -> Round {
  proved require every gap in gaps { gap <= 100 }
  claim result.trial == trial and result.suit is none and result.sighting is none

  // The flash waits for its first frame, so it and what follows may be up to 99 ms late.
  spec time = gaps.sum() - wait
  claim (result.phase() == :waiting) == (time < 0)
  claim result.phase() == phase_on_schedule(time) or result.phase() == phase_on_schedule(time - 99)

  var round = Round(trial, wait)
  for at, gap in gaps {
    invariant round.trial == trial and round.wait == wait and not round.is_spoiled
    invariant round.elapsed <= gaps[..at].sum()
    invariant if round.phase() == :waiting { round.elapsed == gaps[..at].sum() }
    invariant round.phase() == :asking or round.elapsed >= gaps[..at].sum() - 99

    round.advance(gap)
  }

  round
}

// The README's timing. It never gives :spoiled.
pub spec fn phase_on_schedule(time_into_flash: Int) -> Phase {
  if time_into_flash < 0 { return :waiting }
  if time_into_flash < 300 { return :flashing }
  if time_into_flash < 500 { :masking } else { :asking }
}

// After 2.1 seconds of such frames, any two answers are scored, in either order.
pub fn is_scored_as_answered(
  attempt: Attempt,
  wait: Wait,
  gaps: [Size],
  is_suit_first: Bool,
) -> Bool {
  proved require gaps.sum() >= 2100 and every gap in gaps { gap <= 100 }
  claim result

  var round = after_steady_frames(attempt.trial, wait, gaps)
  if is_suit_first { round.name_suit(attempt.suit) }
  round.report(attempt.sighting)
  if not is_suit_first { round.name_suit(attempt.suit) }
  round.attempt() == attempt
}
