.suits {
  position: absolute;
  top: 50%;
  left: 50%;
  translate: -50% -50%;
  display: grid;
  grid-template-columns: auto auto;
  gap: 0.8cqw;
}

.suit, .plate {
  min-height: 0;
  padding: 0;
  aspect-ratio: 1;
  border-radius: 50%;
  cursor: pointer;
}

.suit {
  position: relative;
  display: grid;
  grid-template: 100% / 100%;
  place-items: center;
  width: clamp(8.4cqw, 2.2rem, 9.6cqw);
  background: var(--cream);
  color: var(--ink);
}

.suit.red { color: #c8323f }
.suit svg { width: 56%; max-width: none; height: 56%; fill: currentColor }
.suit:hover { background: white }
.suit[aria-pressed="true"] { background: var(--gold); box-shadow: 0 0 0 2px var(--cream) }

.key-hint { position: absolute; top: 50%; left: 7%; translate: 0 -50%; color: #6d6078; font-size: 1.4cqw }

@container (max-width: 32rem) {
  .key-hint { display: none }
}

.plate {
  position: absolute;
  width: 10.4cqw;
  translate: -50% -50%;
  border: 1px dashed #f4c35a59;
  background: none;
}

.plate:hover { border: 1px solid var(--gold); background: #f4c35a1f }
.plate[aria-pressed="true"] { border: 2px solid var(--gold); background: #f4c35a38 }
