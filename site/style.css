@import "stet/look";

@palette { color: #e9b95c }

:root {
  --font-heading: "Iowan Old Style", "Palatino Linotype", Palatino, Georgia, serif;
  --night: #17122b;
}

body { margin: 0; background: var(--night) }

main {
  display: grid;
  grid-template: auto minmax(20rem, 1fr) auto / minmax(0, 1fr);
  height: 100dvh;
}

main > header { padding: 0.5rem 1.25rem }
h1 { margin: 0; font-size: 1.35rem; font-style: italic; font-weight: 500; color: #f6e3b8 }
