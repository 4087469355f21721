@import "stet/look";

@palette { color: #f4c35a }

:root {
  --font-heading: "Iowan Old Style", "Palatino Linotype", Palatino, Georgia, serif;
  --font-size: 0.9375rem;
  --gold: #f4c35a;
  --cream: #fbf1dc;
  --ink: #17122b;
  --dusk: #bfb2c9;
  --line: #fbf1dc26;
  --marquee-height: 3.75rem;
  --stage-size: max(20rem, min(100dvh - var(--marquee-height) - 1rem, 100vw - 33rem));
  background: #120a1c;
}

/* The big top, seen from below. */
.tent {
  min-height: 100dvh;
  color: var(--cream);
  background:
    radial-gradient(ellipse 72vw 76dvh at 50% 54dvh, #120a1c00 20%, #120a1ce6 85%),
    repeating-conic-gradient(from 3.75deg at 50% calc(var(--marquee-height) + var(--stage-size) / 2), #35102a 0 7.5deg, #200d24 0 15deg);
}

.tent, dialog {
  --secondary: #3a2347;
  --muted: #2b1837;
  --accent: #3a2347;
  --border: var(--line);
  --background: #1b1028;
  --card: #1b1028;
  --popover: #261636;
  --muted-foreground: var(--dusk);
}

h1, h2, h3 { font-family: var(--font-heading) }

.marquee {
  display: flex;
  align-items: center;
  gap: 0.5rem;
  min-height: var(--marquee-height);
  padding: 0 1.5rem;
}

h1 {
  margin: 0 auto 0 0;
  font-size: 1.6rem;
  color: var(--gold);
  white-space: nowrap;
}

h1 em {
  font-size: 0.7em;
  font-weight: 400;
  color: var(--cream);
}

@media (max-width: 56rem) {
  :root {
    --stage-size: max(18rem, min(100vw - 0.25rem, 100dvh - 16rem));

    /* A scrollbar that came and went with the playbill's text would resize the stage mid-trial. */
    overflow-y: scroll;
  }
}

.eyebrow {
  margin: 0;
  color: var(--gold);
  font-size: 0.75rem;
  font-weight: 700;
  letter-spacing: 0.16em;
  text-transform: uppercase;
}

[data-outcome="caught"] { --outcome: var(--gold) }
[data-outcome="missed"] { --outcome: #ff7b86 }
[data-outcome="wrong_suit"] { --outcome: var(--dusk) }

.marquee [role="tablist"] { border: 0; box-shadow: none; margin-right: 0.5rem }
.marquee .icon:not(:hover) { background: none }

/* These show a logbook's name, which may be one word that's wider than a phone. */
dialog, .current, .narration, .atlas { overflow-wrap: anywhere }

dialog.help { width: min(38rem, 100vw - 2rem); max-width: none }
dl.shortcuts { display: block; columns: 14rem; column-gap: 2rem }

@media (max-width: 56rem) and (orientation: landscape) {
  :root {
    --marquee-height: 2.75rem;
    --stage-size: max(16rem, min(100dvh - var(--marquee-height) - 0.25rem, 100vw - 18rem));
  }
}

@media (max-width: 30rem) {
  .marquee { gap: 0; padding: 0 0.5rem 0 0.75rem }
  .marquee [role="tablist"] { flex: none; gap: 0.75rem; margin-inline: 0.5rem 0.25rem }
  .marquee [role="tab"] { font-size: 0.85rem }
  h1 { font-size: 1.15rem; white-space: normal }
}

/* Only a larger default font makes a window this narrow. The title then has a row to itself. */
@media (width < 20rem) {
  .marquee { flex-wrap: wrap; padding: 0.25rem 0 0.25rem 8px }
  .marquee [role="tablist"] { gap: 0.5rem; margin-inline: 0 auto }
  h1 { flex-basis: 100% }
  dialog { padding: 0.5rem }
}
