// How long the player really has the flash before their eyes, which the round's own clock can't
// vouch for. A frame stays on the screen until the next one comes. The page doesn't call this.
part of round

// The time on screen is none unless these frames, however they fall, lead to the questions.
pub fn time_on_screen(trial: Trial, wait: Wait, gaps: [Size]) -> Int? {
  claim if result is some(time) { 300 <= time < 400 }

  var round = Round(trial, wait), shown = 0
  for gap in gaps {
    invariant if round.phase() == :waiting { shown == 0 }
    invariant if round.phase() == :flashing { shown == round.time_into_flash() }
    invariant if round.phase() is :masking | :asking | :answered { 300 <= shown < 400 }

    if round.phase() == :flashing { shown += gap }
    round.advance(gap)
  }

  if round.phase() == :asking { shown } else { none }
}
