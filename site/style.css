@import "stet/look";
@import "./styles/page.css";
@import "./styles/map.css";
@import "./styles/labels.css";
@import "./styles/meeting.css";
@import "./styles/notebook.css";
@import "./styles/closing.css";
@import "./styles/dialogs.css";
@import "./styles/narrow.css";
@import "./styles/hint.css";

@palette { color: #b5402c; gray: warm }

:root {
  --ink: #4a3728;
  --faded-ink: #75604c;
  --paper: #f6ecd4;
  --leaf: #fffaec;
  --rule: #dcc9a2;
  --red: #b5402c;
  --gold: #f0b429;
  --pale-gold: #fdeeb8;
  --font-sans: "Iowan Old Style", "Palatino Linotype", Palatino, Georgia, "Liberation Serif", serif;
  --font-heading: var(--font-sans);
  --font-size: 16px;
  --radius: 8px;
  --card-margin: 12px; /* What's left round a person's card when it's scrolled to. */
}
