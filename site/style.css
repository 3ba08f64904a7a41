@import "stet/look";

@palette { color: #e9b95c }

/* It's always night here, so the page is dark whatever the device prefers. */
:root {
  --font-heading: "Iowan Old Style", "Palatino Linotype", Palatino, Georgia, serif;
  --candle: #f6e3b8;
  --background: #120e22;
  --foreground: #efeaf8;
  --card: #1c1633;
  --popover: #262044;
  --muted: #262044;
  --muted-foreground: #b2a9cf;
  --accent: #2f2754;
  --border: #332a58;
}

main {
  display: grid;
  grid-template: auto minmax(20rem, 1fr) auto / minmax(0, 1fr);
  min-height: 100dvh;
}
