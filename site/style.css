@import "stet/look";

@palette { color: #a2479a; gray: warm }

:root {
  --font-heading: "Iowan Old Style", "Palatino Linotype", Palatino, Georgia, "Liberation Serif", serif;
  --background: light-dark(#fcf7ec, #1c181e);
  --radius: 10px;
}

