@import "stet/look";

@palette { color: #a2479a; gray: warm }

:root {
  --font-heading: "Iowan Old Style", "Palatino Linotype", Palatino, Georgia, "Liberation Serif", serif;
  --radius: 10px;
}

body { background: light-dark(#faf3e6, #201b22) }
