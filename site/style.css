@import "stet/look";
@import "./styles/layout.css";
@import "./styles/panels.css";
@import "./styles/timeline.css";
@import "./styles/backdrop.css";
@import "./styles/art.css";
@import "./styles/narrow.css";

@palette { color: #b8412b; gray: warm }

:root {
  --font-heading: "Iowan Old Style", "Palatino Linotype", Palatino, Georgia, "Liberation Serif", serif;
  --font-size: 14px;
  --radius: 8px;
}
