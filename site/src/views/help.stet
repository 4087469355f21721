import widgets/dialog
import widgets/shortcuts
import ../keys
import ../rules/logbook { act_length }

pub view Help() {
  <dialog.Dialog class="help" aria-label="How it works" on.close={keys.close_help()}>
    <div class="pages">
      <h2 tabindex="-1" autofocus>"How it works"</h2>
      <p>
        "You take in far more than you look at, but how much depends on how busy you are. This "
        "show measures that with one easy card trick and one hard one, in acts of {act_length} "
        "trials. Four acts fill in most of the map, and a clear result often takes four to eight "
        "acts, or more."
      </p>
      <ul>
        <li>"Exactly one plate wobbles in each trial."</li>
        <li>"A trial goes on the map only if you name the right suit, so peeking doesn't pay."</li>
        <li>"New trials favor the regions that the map is least sure of."</li>
        <li>"A region stays blank until it's been tested."</li>
      </ul>
      <p>
        "The rehearsal tunes the wobble to your eyes. To pick its size yourself, press Wobble "
        "between trials. Your first scored trial fixes the size, since a map needs one throughout."
      </p>
      <p>"For a fair map, keep the same screen, and sit the same distance from it."</p>
      <p>
        "Each player can have a logbook: press the open one's name to add another, or to send it "
        "as a file. Your map compares any two. A fair match needs the same screen and viewing "
        "distance. It needs the same wobble too, so have the new logbook borrow yours."
      </p>
      <h3>"Keys"</h3>
      <p>"The arrow keys aim at a plate, and Enter picks it."</p>
      <shortcuts.Sheet commands={keys.listed}/>
      <button class="primary" on.click={keys.close_help()}>"Close"</button>
    </div>
  </dialog.Dialog>
}
