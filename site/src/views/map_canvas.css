.map {
  display: block;
  width: 100%;
  height: auto;
  aspect-ratio: 1;
}

figcaption { display: grid; margin-top: 0.4rem; text-align: center }
b { color: var(--cream); font: 700 1.2em var(--font-heading) }
span { color: var(--dusk); font-size: 0.85em }
