import icons { Icon }
import ./sound
import ./views/theater { Theater }

view Page() {
  <div class="tent dark">
    <header class="marquee">
      <h1>"Plates " <em>"at the"</em> " Edge"</h1>
      <button
        class="ghost icon"
        aria-label="Sound"
        aria-pressed={sound.is_on}
        on.click={sound.toggle()}
      >
        <Icon name={if sound.is_on { icons.volume_2 } else { icons.volume_x }}/>
      </button>
    </header>
    <main><Theater/></main>
  </div>
}
