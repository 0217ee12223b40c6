@import "stet/look";
@import "./styles/picture.css";

@palette { color: #a8492a; gray: warm }

:root {
  --font-heading: "Iowan Old Style", "Palatino Linotype", Palatino, Georgia, "Liberation Serif", serif;
  --radius: 10px;
  --water: light-dark(#1f7fb0, #62b9e6);
  --yours: light-dark(#b3301a, #ff9d7d);
}
