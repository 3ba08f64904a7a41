@import "stet/look";

/* layouts.css lists the page's layouts. sideways.css overrides the other two, so it comes last. */
@import "./styles/layouts.css";
@import "./styles/messages.css";
@import "./styles/sideways.css";

@palette { color: #e9b95c }

/* It's always night here, so the page is dark whatever the device prefers. */
html.dark {
  --font-heading: "Iowan Old Style", "Palatino Linotype", Palatino, Georgia, serif;
  --gold: #e9b95c;
  --candle: #f6e3b8;
  --background: #120e22;
  --foreground: #efeaf8;
  --card: #1c1633;
  --popover: #262044;
  --muted: #262044;
  --muted-foreground: #b2a9cf;
  --secondary: #2f2754;
  --accent: #2f2754;
  --border: #332a58;
}

.dock h2 { margin: 0; color: var(--candle); font: italic 500 1.2rem var(--font-heading) }
.dock h2 small { color: var(--muted-foreground); font: 400 0.82rem var(--font-sans) }
