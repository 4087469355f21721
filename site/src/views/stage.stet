// The stage: a canvas for the floor, another for all that moves, and the buttons over them.
import browser
import ../desk
import ../onstage
import ../paint/floor { paint_floor }
import ../paint/pen { fresh_pen }
import ../paint/scene { paint_idle, paint_round }
import ../show
import ./answers { PlateButtons, SuitButtons }
import ./playbill { verdict_title }
import ./sight { is_in_sight }

pub view Stage() {
  <div class="stage" class.playing={onstage.is_playing}>
    <canvas
      aria-hidden="true"
      on.mount={ResizeObserver(_ => paint_floor(element)).observe(element)}
    ></canvas>
    <canvas
      id="scene"
      tabindex="-1"
      role="img"
      aria-label="A circus ring, with three circles of spinning plates"
      on.mount={await animate(element)}
    ></canvas>
    if onstage.attempt?.outcome() is some(outcome) {
      <p class="verdict-title" data-outcome={outcome.name} aria-hidden="true">
        {verdict_title(outcome)}
      </p>
    }
    if onstage.phase == :asking {
      <SuitButtons/>
      <PlateButtons/>
    }
    // This sits just under the cards, so that pressing it brings the eyes back to center stage.
    if show.cue is some(cue) {
      <button class="cue primary" autofocus on.click={show.go_on()}>{cue.label}</button>
    }
  </div>
}

// The round moves on only here, just before it's painted, so each frame that it counts was drawn.
fn animate(canvas: HTMLCanvasElement) {
  var last_frame = await Window.next_frame()
  var verdict_frame = last_frame
  loop {
    now = await Window.next_frame()
    onstage.advance((now.round() - last_frame.round()).to_int_clamped(0, 60_000))
    last_frame = now
    if onstage.phase == :flashing and onstage.round is some(round) {
      if not is_in_sight(canvas, round.trial) { onstage.interrupt() }
    }

    if onstage.attempt is none { verdict_frame = now }

    pen = fresh_pen(canvas) else return
    match onstage.round {
      some(round) => paint_round(pen, round, now / 1000.0, (now - verdict_frame) / 1000.0)
      none => paint_idle(pen, desk.logbook.trick(), now / 1000.0)
    }
  }
}
