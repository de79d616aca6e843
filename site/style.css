@import "stet/look";

@palette { color: #b23a27; gray: warm }

:root {
  --font-heading: "Iowan Old Style", "Palatino Linotype", Palatino, Georgia, "Liberation Serif", serif;
  --font-size: 1rem;
  --radius: 0.75rem;
  --background: light-dark(#faf5e9, #1c1a16);
  --card: light-dark(#fffdf7, #27241f);
  --mark: #ffd23f;
}
