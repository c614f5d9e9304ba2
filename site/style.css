@import "stet/look";

@palette { color: #a63a2b; gray: warm }

:root {
  --font-heading: "Iowan Old Style", "Palatino Linotype", Palatino, Georgia, "Liberation Serif", serif;
}

h1, h2, h3 { font-family: var(--font-heading); }

@property --glow { syntax: "<color>"; inherits: true; initial-value: transparent; }

/* It's day on the front of the cloth, and night on the back. */
:root:has(.room.light), .room.light {
  --background: #e9dfca;
  --glow: #f8f1e0;
  --card: #f8f2e4;
  --popover: #fbf7ec;
  --foreground: #36291e;
  --muted-foreground: #66563f;
  --border: #d3c4a5;
  --secondary: #f8f2e4;
  --muted: #ddd0b5;
  --accent: #ddd0b5;
  --highlight: #a63a2b;
}

:root:has(.room.dark), .room.dark {
  --background: #101326;
  --glow: #272e55;
  --card: #1c2140;
  --popover: #232949;
  --foreground: #eee9dc;
  --muted-foreground: #a9aecb;
  --border: #363d69;
  --secondary: #2a3158;
  --muted: #2a3158;
  --accent: #2a3158;
  --highlight: #f5d488;
}

/* Each thread is variegated, and has three shades. */
.dye-red { --dark: #7c1d1d; --middling: #c2412f; --pale: #eea48c; }
.dye-blue { --dark: #1f4577; --middling: #4a8ac4; --pale: #b4dcf0; }
.dye-green { --dark: #27502a; --middling: #54903f; --pale: #a9cf6c; }
.dye-gold { --dark: #9c6a0c; --middling: #dfa216; --pale: #f6d661; }
.dye-brown { --dark: #4a2f1d; --middling: #976b45; --pale: #d5b78f; }

/* What moves is drawn on a layer of its own, so that the thousands of crosses aren't repainted. */
.overlay {
  position: absolute;
  inset: 0;
  width: 100%;
  height: 100%;
  pointer-events: none;
  will-change: transform;
}

@media (forced-colors: active) {
  /* The look doesn't force the colors of what's pressed, so ours would mix with the theme's.
     A knot's button has to let the drawing show through. */
  [aria-pressed="true"]:not(.knots *) {
    color: HighlightText !important;
    background: Highlight !important;
  }

  [aria-pressed="true"] * { color: inherit !important; }

  /* These say nothing without their thread's color. */
  .dot, .bobbin { forced-color-adjust: none; color: CanvasText; outline: 1px solid; }
}
