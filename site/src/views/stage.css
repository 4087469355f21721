.stage {
  position: relative;
  width: var(--stage-size);
  aspect-ratio: 1;
  container-type: inline-size;
  user-select: none;
  touch-action: manipulation;
}

canvas {
  position: absolute;
  inset: 0;
  width: 100%;
  height: 100%;
}

/* The scene has the focus while a trial plays, and a bright frame would distract from it. */
#scene { outline: none }

/* The pointer would cover the cards. */
.playing { cursor: none }

.cue {
  position: absolute;
  top: 55.6%;
  left: 50%;
  translate: -50%;
  min-height: 0;
  height: clamp(5.2cqw, 1.9rem, 7.6cqw);
  padding: 0 0.9em;
  border-radius: 2em;
  font-size: max(0.75rem, 2.2cqw);
  font-weight: 700;
  white-space: nowrap;
}

.verdict-title {
  position: absolute;
  bottom: 55.4%;
  width: 100%;
  margin: 0;
  color: var(--outcome);
  font: 700 max(0.9rem, 3.4cqw) / 1.1 var(--font-heading);
  text-align: center;
  pointer-events: none;
}
