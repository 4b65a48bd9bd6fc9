@import "stet/look";
@import "./screens.css";

@palette { color: #e0b04f; gray: warm }

:root {
  --font-heading: "Iowan Old Style", "Palatino Linotype", Palatino, Georgia, "Liberation Serif", serif;
  --night: #160a12;
  --gold: #e9c26a;
  --brass: #8d6a30;
  --ivory: #fbf1dc;
  --faded: #c4ab9f;
}

body { background: var(--night); color: var(--ivory); }
h2, h3 { font-family: var(--font-heading); }

/* A note has one color wherever it appears. The two that she can't reach have no hue. */
.note-b4 { --note: #9b8d88; }
.note-c5 { --note: #ff6b66; }
.note-d5 { --note: #ffa04a; }
.note-e5 { --note: #f9de59; }
.note-f5 { --note: #8fdc64; }
.note-g5 { --note: #45d9c8; }
.note-a5 { --note: #69b0ff; }
.note-b5 { --note: #b595ff; }
.note-c6 { --note: #ff93d6; }
.note-d6 { --note: #eef2f6; }

dialog { width: 56rem; max-width: calc(100vw - 1.5rem); border: 3px double var(--brass); background: #1f0d17; }
dialog > header { display: flex; flex-wrap: nowrap; align-items: center; justify-content: space-between; gap: 1rem; }

/* The heading stays in view, for its Close button, and whatever is scrolled to stops clear of it. */
dialog { padding-top: 0; scroll-padding-block: 4.5rem 0.5rem; }
dialog > header { position: sticky; top: 0; z-index: 1; margin: 1rem -0.5rem 0.5rem; padding: 0.5rem; background: inherit; }

dialog h2 { margin: 0; color: var(--gold); font-size: clamp(1.25rem, 4vw, 1.6rem); }
