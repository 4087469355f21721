import ./views/theater { Theater }

view Page() {
  <div class="tent dark">
    <header class="marquee"><h1>"Plates " <em>"at the"</em> " Edge"</h1></header>
    <main><Theater/></main>
  </div>
}
