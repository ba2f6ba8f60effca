.line { position: relative; }

/*
 * A phone moves a touch to the nearest thing that reacts to being pressed. Without these, that would
 * be "Remove the trim", just below.
 */
.line:active { cursor: default; }
.grip:active { cursor: grabbing; }

/* The thumbs' inner edges point at their values, so the slider is a thumb wider on each side. */
.trim-slider { width: calc(100% + 32px); max-width: none; margin-inline: -16px; pointer-events: none; }

/* A finger that goes up or down from a grip scrolls the page, which cancels its drag. */
.grip { position: absolute; inset-block: 0; width: 16px; cursor: grab; touch-action: pan-y pinch-zoom; user-select: none; }
.grip-start { translate: -100%; }

@media (pointer: coarse) {
  .grip { top: -16px; width: 24px; }
}
