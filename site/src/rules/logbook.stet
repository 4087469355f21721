// All that's kept about a player: a short rehearsal, and then the show's trials, in acts.
import json { Json }
import ./cards { Trick }
import ./refusal { Refusal }
import ./trial { Attempt, Tilt, Trial }

pub const rehearsal_length = 8
pub const act_length = 16

// The sizes of wobble. The rehearsal steps down these after a catch, and back up after a miss.
pub const tilts: List<Tilt> = [36, 26, 19, 14, 10, 7, 5, 3]

// The tricks go in this order so that practice and tiredness fall about evenly on both.
const running_order: List<Trick> = [:one_card, :three_cards, :three_cards, :one_card]

pub type Rehearsed = Int where 0 <= it <= rehearsal_length
type TiltStep = Int where 0 <= it < tilts.size

// Where a logbook's tilt comes from. Only a tuned one moves during the rehearsal.
pub type TiltSource = tuned | borrowed | chosen

pub type Logbook {
  pub readonly rehearsed: Rehearsed = 0,
  tilt_step: TiltStep = 0,
  // Saves spell the tilt's source as these two flags. Code reads it from `tilt_source`.
  is_borrowed: Bool = false,
  is_chosen: Bool = false,
  pub readonly attempts: List<Attempt> = [],
}
  // Every trial behind a map had the same wobble, so its regions and tricks can be compared.
  claim every attempt in @attempts { attempt.trial.tilt == tilts[@tilt_step] }
  claim @attempts.is_empty() or @rehearsed == rehearsal_length
  claim not (@is_borrowed and @is_chosen)

  // No trial is ever changed or lost, and none joins an act that has another trick. These are about
  // changes, since a claim about the value would also decide which saves can be read.
  claim every method { keeps_history(old @attempts, @attempts) }
  claim every method { adds_only_what_fits(old @attempts, @attempts) }

  // A wobble that was borrowed from another logbook stays as it is, until a choice replaces it.
  claim every method {
    @is_borrowed == (old @is_borrowed and not @is_chosen)
      and (not @is_borrowed or @tilt_step == old @tilt_step)
  }

spec fn keeps_history(was: [Attempt], now: [Attempt]) -> Bool {
  now.size >= was.size and now[..was.size] == was
}

spec fn adds_only_what_fits(was: [Attempt], now: [Attempt]) -> Bool {
  every i in was.size..now.size {
    not now[i].trial.is_rehearsal and now[i].trial.trick == trick_of_act(i / 16)
  }
}

pub Logbook is Json { is_saved = true }

pub fn Logbook.new() -> Logbook { Logbook {} }

// Puts together a logbook that was sent from elsewhere, unless play couldn't have produced it.
pub fn Logbook.assemble(
  tilt: Tilt,
  is_borrowed: Bool,
  is_chosen: Bool,
  rehearsed: Rehearsed,
  attempts: [Attempt],
) -> Logbook {
  claim succeeds
    == (tilts.has(tilt)
      and not (is_borrowed and is_chosen)
      and follows_the_program(tilt, rehearsed, attempts))
  claim if succeeds {
    result.tilt() == tilt
      and result.is_borrowed == is_borrowed
      and result.is_chosen == is_chosen
      and result.rehearsed == rehearsed
      and result.attempts == attempts
  }

  tilt_step = tilts.find(tilt) else fail Refusal.not_a_logbook
  if is_borrowed and is_chosen { fail Refusal.not_a_logbook }
  for i, attempt in attempts {
    if attempt.trial.tilt != tilt { fail Refusal.mixed_tilts }
    if attempt.trial.is_rehearsal { fail Refusal.scored_rehearsal }
    if attempt.trial.trick != trick_of_act(i / act_length) { fail Refusal.tricks_out_of_order }
  }

  if rehearsed < rehearsal_length and not attempts.is_empty() { fail Refusal.unrehearsed }
  Logbook { rehearsed, tilt_step, is_borrowed, is_chosen, attempts: attempts.list() }
}

pub spec fn follows_the_program(tilt: Int, rehearsed: Int, attempts: [Attempt]) -> Bool {
  every i in 0..attempts.size {
    trial = attempts[i].trial
    rehearsed == 8
      and trial.tilt == tilt
      and not trial.is_rehearsal
      and (trial.trick == :three_cards) == (16 <= i % 64 < 48)
  }
}

// A blank logbook with this one's wobble, once the rehearsal has settled that.
pub fn Logbook.lend_tilt(self) -> Logbook? {
  claim (result is none) == (@rehearsed < 8)
  claim if result is some(blank) {
    blank.is_borrowed and blank.tilt() == @tilt() and blank.rehearsed == 0
  }

  if @is_rehearsing() { return none }
  Logbook { tilt_step: @tilt_step, is_borrowed: true }
}

pub fn Logbook.is_rehearsing(self) -> Bool { @rehearsed < rehearsal_length }

pub fn Logbook.tilt(self) -> Tilt { tilts[@tilt_step] }

pub fn Logbook.tilt_source(self) -> TiltSource {
  claim (result == :borrowed) == @is_borrowed and (result == :chosen) == @is_chosen

  if @is_borrowed { return :borrowed }
  if @is_chosen { :chosen } else { :tuned }
}

// It's none while the rehearsal is still finding a size.
pub fn Logbook.fixed_tilt(self) -> Tilt? {
  claim (result is none) == (@rehearsed < 8 and not @is_borrowed and not @is_chosen)

  if @is_rehearsing() and @tilt_source() == :tuned { none } else { @tilt() }
}

// After a scored trial, another size would mix two wobbles on one map.
pub fn Logbook.can_choose_tilt(self) -> Bool { @attempts.is_empty() }

// Returns whether that changed anything.
pub fn Logbook.choose_tilt(edit self, tilt: Tilt) -> Bool {
  require tilts.has(tilt)
  claim result == (old @attempts.is_empty() and old @fixed_tilt() != tilt)
  claim if result {
    @fixed_tilt() == tilt and @is_chosen and not @is_borrowed
  } else {
    identical(self, old self)
  }

  // Nobody loses a trial or their place, or is told that they played at a size that they didn't.
  claim @attempts == old @attempts and @rehearsed == old @rehearsed
  claim every attempt in @attempts { @fixed_tilt() == attempt.trial.tilt }

  if not @can_choose_tilt() or @fixed_tilt() == tilt { return false }
  @tilt_step = tilts.find(tilt) else panic("it's one of the sizes")
  @is_borrowed = false
  @is_chosen = true
  true
}

// Whether this has every trial that `earlier` has, as it would if it had been played on from there.
pub fn Logbook.follows_from(self, earlier: Logbook) -> Bool {
  claim result == (@rehearsed >= earlier.rehearsed and keeps_history(earlier.attempts, @attempts))

  count = earlier.attempts.size
  @rehearsed >= earlier.rehearsed
    and @attempts.size >= count
    and @attempts[..count] == earlier.attempts
}

// Acts are counted from 0, and go on for as long as the player does.
pub fn Logbook.act(self) -> Int { @attempts.size / act_length }

pub fn trick_of_act(act: Size) -> Trick {
  claim (result == :three_cards) == (act % 4 == 1 or act % 4 == 2)

  running_order[act % running_order.size]
}

pub fn Logbook.trick(self) -> Trick { trick_of_act(@act()) }

pub fn Logbook.attempts_in_act(self, act: Size) -> List<Attempt> {
  @attempts[
    min(act * act_length, @attempts.size)..min((act + 1) * act_length, @attempts.size)
  ].list()
}

// What the next trial has to be, in the README's terms: eight rehearsals, and then acts of sixteen
// that go easy, hard, hard, easy. Claims use this and not `accepts`, so a slip there can't weaken
// them.
pub spec fn Logbook.is_due(self, trial: Trial) -> Bool {
  trial.is_rehearsal == (@rehearsed < 8)
    and trial.tilt == @tilt()
    and (trial.trick == :three_cards) == (16 <= @attempts.size % 64 < 48)
}

// A trial may have been planned before another tab ended the rehearsal, chose a size or started
// over.
pub fn Logbook.accepts(self, trial: Trial) -> Bool {
  claim result == @is_due(trial)

  trial.is_rehearsal == @is_rehearsing() and trial.tilt == @tilt() and trial.trick == @trick()
}

pub fn Logbook.record(edit self, attempt: Attempt) {
  spec is_accepted = (old self).is_due(attempt.trial)
  claim if not is_accepted { identical(self, old self) }
  claim if is_accepted and attempt.trial.is_rehearsal {
    @rehearsed == old @rehearsed + 1 and @attempts.is_empty()
  }

  claim if is_accepted and not attempt.trial.is_rehearsal {
    @attempts == old @attempts + [attempt] and @tilt() == old @tilt()
  }

  // The rehearsal never makes the wobble subtler after a miss, or wider after a catch.
  claim if @tilt() < old @tilt() { attempt.outcome() == :caught }
  claim if @tilt() > old @tilt() { attempt.outcome() == :missed }

  // No trial changes a wobble that was borrowed or chosen.
  claim @is_borrowed == old @is_borrowed and @is_chosen == old @is_chosen
  claim if old @fixed_tilt() is some(fixed) { @fixed_tilt() == fixed }

  if not @accepts(attempt.trial) { return }
  if not @is_rehearsing() { return @attempts.push(attempt) }

  @rehearsed += 1
  if @tilt_source() != :tuned { return }
  match attempt.outcome() {
    :caught => @tilt_step = min(@tilt_step + 1, tilts.size - 1)
    :missed => @tilt_step = max(@tilt_step - 1, 0)
    :wrong_suit => {}
  }
}
