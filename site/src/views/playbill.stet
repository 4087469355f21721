// The panel beside the stage, which says where the show has got to and what to do now.
import ../desk
import ../onstage
import ../rules/cards { Trick }
import ../rules/trial { Attempt, Outcome }
import ../show
import ./logbooks { LogbookButton }
import ./notices { Notices }
import ./wobble { WobbleControl }

pub view Playbill() {
  <section class="playbill" aria-label="The playbill">
    <div class="controls">
      <LogbookButton/>
      <WobbleControl/>
    </div>
    <hgroup>
      <p class="eyebrow">{show.part.title()}</p>
      <h2>{show.part.trick().label}</h2>
    </hgroup>
    <Progress/>
    <div class="narration" role="status">
      if not onstage.is_in_trial { <Notices/> }
      if onstage.attempt is some(attempt) {
        <Verdict attempt={attempt}/>
      } else if onstage.phase == :asking {
        <Questions/>
      } else if onstage.phase == :spoiled {
        <h3>"Interrupted"</h3>
        <p>
          "The show paused, stuttered or was partly out of sight, so you may not have had a fair "
          "look. It isn't scored."
        </p>
      } else if onstage.is_playing {
        <p>"Eyes on the gold dot…"</p>
      } else {
        <Introduction/>
      }
    </div>
  </section>
}

view Progress() {
  live done = show.part.trials_done(desk.logbook)
  live outcomes = match show.part {
    :act(act) => desk.logbook.attempts_in_act(act).map(attempt => attempt.outcome())
    :rehearsal => List<Outcome>()
  }

  <div class="progress">
    <div class="pips" aria-hidden="true">
      for i in 0..show.part.length() {
        <i class.done={i < @done} data-outcome={@outcomes.get(i)?.name}></i>
      }
    </div>
    <p>"{@done} of {show.part.length()} trials"</p>
  </div>
}

view Introduction() {
  if show.part == :rehearsal {
    <p class="lead">"How much can you see without looking?"</p>
    <ol>
      <li>"Keep your eyes on the card in the middle."</li>
      <li>"It turns over for an instant, just as one plate wobbles."</li>
      <li>"Name the suit, and point to the plate."</li>
    </ol>
    <p class="aside">
      "The rehearsal isn't scored. "
      match desk.logbook.tilt_source() {
        :tuned => "It finds a wobble that you can only just see."
        :borrowed => "Your wobble is borrowed, and stays at {desk.logbook.tilt()}°."
        :chosen => "Your wobble stays at the {desk.logbook.tilt()}° that you chose."
      }
    </p>
  } else {
    <p class="lead">{pitch(show.part.trick())}</p>
    <p>"One plate wobbles each time, always in the middle of its group."</p>
    <p class="aside">"A trial goes on your map only if you get the suit right."</p>
  }
}

table pitch(trick: Trick) -> Str {
  :one_card    => "The easy trick. One card turns over, and you name its suit."
  :three_cards => "The hard trick. Three cards turn over, and two match. Name the odd one out."
}

view Questions() {
  round = onstage.round else return

  <ol class="questions">
    <li class.answered={round.suit is not none}>{round.trial.trick.question}</li>
    <li class.answered={round.sighting is not none}>"Which plate wobbled?"</li>
  </ol>
  <button aria-pressed={round.sighting == :unseen} on.click={show.report(:unseen)}>
    "I didn't see it"
  </button>
}

pub table verdict_title(outcome: Outcome) -> Str {
  :caught     => "Caught it!"
  :missed     => "Smash!"
  :wrong_suit => "Wrong suit"
}

view Verdict(attempt: Attempt) {
  trial = attempt.trial
  place = "the {trial.spot.ring.name} ring, at the {trial.spot.direction.label.lower_ascii()}"

  <h3 data-outcome={attempt.outcome().name}>{verdict_title(attempt.outcome())}</h3>
  match attempt.outcome() {
    :caught => <p>"You got the suit, and the wobble on {place}."</p>
    :missed => <p>"You got the suit, but the wobble was on {place}."</p>
    :wrong_suit => <p>
      "It was the {trial.hand.suit.name}, and you said {attempt.suit.name}. "
      "This trial doesn't count."
    </p>
  }
  if show.is_part_over {
    <p class="aside">
      if trial.is_rehearsal {
        "That's the rehearsal. From here on, plates tip by {desk.logbook.tilt()}°."
      } else {
        "That's the end of {show.part.title()}."
      }
    </p>
  }
}
