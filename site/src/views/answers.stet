// The buttons that lie over the stage while it asks its two questions.
import ../keys
import ../onstage
import ../paint/deck { outline }
import ../paint/pen { percent_across }
import ../rules/cards { Suit }
import ../rules/spot { spots }
import ../show

pub view SuitButtons() {
  <div class="suits" role="group" aria-label="Suits">
    for suit in Suit.all {
      <button
        class="plain suit"
        class.red={onstage.round?.trial.trick == :one_card and suit is :heart | :diamond}
        aria-label={suit.label}
        aria-pressed={onstage.round?.suit == suit}
        on.click={show.name_suit(suit)}
      >
        <svg viewBox="-12 -12 24 24" aria-hidden="true"><path d={outline(suit)}/></svg>
        <span class="key-hint" aria-hidden="true">"{Int(suit) + 1}"</span>
      </button>
    }
  </div>
}

pub view PlateButtons() {
  <div role="group" aria-label="Plates">
    for spot in spots key spot.label() {
      <button
        id={keys.plate_id(spot)}
        class="plain plate"
        style.left="{percent_across(spot.position().x)}%"
        style.top="{percent_across(spot.position().y)}%"
        aria-label={spot.label()}
        aria-pressed={onstage.round?.sighting == :at(spot)}
        on.focus={keys.note_focus(spot)}
        on.blur={keys.note_focus(none)}
        on.click={show.report(:at(spot))}
      ></button>
    }
  </div>
}
