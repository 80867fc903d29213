@import "stet/look";

@palette { color: #a2479a; gray: warm }

:root {
  --font-heading: "Iowan Old Style", "Palatino Linotype", Palatino, Georgia, "Liberation Serif", serif;
  --background: #fcf7ec;
  --radius: 10px;
}


@media (prefers-color-scheme: dark) {
  :root { --background: #1c181e }
}
