/* All that changes in a high-contrast theme is here, whichever panel it's for. This sheet comes
   before the others, so each selector has to be more specific than the one that it overrides. */

/* The theme would drop these backgrounds, but they're the data. */
.bar, .stacks i, .track, .key::before { forced-color-adjust: none; }

/* Nothing is faded, since it would be too faint. These use none of the theme's colors, so they're
   safe on paper too. */
@media (forced-colors: active) {
  :is(#destinations, #methods, #trial) .bar { opacity: 1; }
  #gaps .faint { opacity: 1; stroke-dasharray: 2 7; }
}

/* These go with the theme's colors, so they're for the screen alone. The query still holds on paper,
   where the page has its usual colors, and a dark theme's Canvas would print black. */
@media screen and (forced-colors: active) {
  /* The look would fill a chosen button, which would hide its bar, so it gets a thick edge. */
  button.choice[aria-pressed="true"], button[aria-current="page"] {
    forced-color-adjust: none;
    border-color: Highlight;
    color: CanvasText;
    background: Canvas;
    box-shadow: inset 0 0 0 3px Highlight;
  }
  button:disabled { opacity: 1; }

  /* The columns that aren't chosen are hatched. */
  #amounts .veil {
    forced-color-adjust: none;
    border-color: Highlight;
    background: repeating-linear-gradient(45deg, Canvas 0 2px, transparent 2px 4px);
  }

  /* The browser would fill each thumb's track from the left, which isn't the chosen range. */
  #amounts .thumbs input { forced-color-adjust: none; appearance: none; }
}
