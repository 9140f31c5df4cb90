@import "stet/look";

@palette { color: #8c1c3a; gray: warm }

:root {
  --font-heading: "Iowan Old Style", "Palatino Linotype", Palatino, Georgia, "Liberation Serif", serif;
  --radius: 10px;

  /* Ink is judged on paper, so a sketch keeps this color in dark mode too. */
  --paper: #fbf5e6;
  --dark-paper: #2b2933;

  --yes: light-dark(#2c6a42, #8fd3a5);
  --yes-tint: light-dark(#e4f1e6, #1c3324);
  --no: light-dark(#a3283c, #f3a0ac);
  --doubt: light-dark(#7d5200, #ecc673);
  --doubt-tint: light-dark(#fbefd0, #3a2e10);
  --puzzle: light-dark(#4c3d99, #c4b9fb);
  --puzzle-tint: light-dark(#ece8fb, #2a2447);
}

h1, h2, h3 { font-family: var(--font-heading) }
h1 { font-size: clamp(1.9rem, 4vw, 2.6rem); font-weight: 500 }
h2 { font-size: 1.5rem; font-weight: 500 }

/* The frame */
h1, h2, p, dt, li, .tag, .ink-option, .handed td { overflow-wrap: anywhere }
.brand { font-family: var(--font-heading); font-size: 1.15rem; font-style: italic }
.account-link {
  display: flex;
  align-items: center;
  gap: .5rem;
  color: inherit;
  text-decoration: none;
}
.account-link .wide-only { max-width: 12rem; overflow: hidden; text-overflow: ellipsis; white-space: nowrap }
.short-form { max-width: 28rem }
.saving button { opacity: .6; transition: opacity .15s .2s }

/* Signing in */
.welcome {
  display: grid;
  grid-template-columns: repeat(auto-fit, minmax(min(20rem, 100%), 1fr));
  align-items: center;
  align-content: center;
  gap: 2rem 4rem;
  max-width: 62rem;
  min-height: 100dvh;
  margin-inline: auto;
  padding: 2rem 1.25rem;
}
.showpieces { display: grid; padding: 4.5rem 0 5rem }
.showpieces .sketch {
  grid-area: 1 / 1;
  width: 56%;
  margin: auto;
  border-radius: 4px;
  box-shadow: 0 4px 18px #0003;
}
.showpieces .sketch:nth-child(1) { transform: translate(-38%, -42%) rotate(-9deg) }
.showpieces .sketch:nth-child(2) { transform: translate(40%, -38%) rotate(7deg) }
.showpieces .sketch:nth-child(3) { transform: translate(0, 46%) rotate(-2deg) }
.sign-in { width: 100%; max-width: 24rem; margin-inline: auto }
.signed-out { visibility: hidden }
.sign-in-again { width: 26rem; border: 0; background: none; box-shadow: none }
.sign-in-again[open] { display: grid; gap: 1rem }
.sign-in-again > .row { order: -1 }
.sign-in-again::backdrop { background: var(--background) }
fieldset[name=code] { display: contents }

/* Samples */
.sketch {
  display: block;
  width: 100%;
  height: auto;
  background: var(--paper);
  fill: none;
  stroke-width: 1.4;
  stroke-linecap: round;
  stroke-linejoin: round;
}
.sketch.pale { background: var(--dark-paper) }
.samples {
  display: grid;
  grid-template-columns: repeat(auto-fill, minmax(min(15rem, 100%), 1fr));
  gap: 1.25rem;
  padding: 0;
  list-style: none;
}
.sample {
  scroll-margin-top: 5rem;
  display: flex;
  flex-direction: column;
  margin: 0;
  overflow: hidden;
  border: 1px solid var(--border);
  border-radius: var(--radius);
  background: var(--card);
}
.sample-body {
  position: relative;
  display: flex;
  flex: 1;
  flex-direction: column;
  gap: .35rem;
  padding: 1.1rem 1rem 1rem;
}
.sample-body h3 { margin: 0; font-size: 1.25rem; font-weight: 500; overflow-wrap: anywhere }
.sample-body > footer { margin-top: auto; padding-top: .5rem }
:is(.sample-body, .sample-line, .findings, .progress-note, .legend) p { margin-block: 0 }
.sample-number { color: var(--primary-text); font-weight: 600; white-space: nowrap }
.feature-line { font-weight: 400; color: var(--muted-foreground); font-size: .875rem }
.feature-line::first-letter { text-transform: uppercase }
.retired .sketch { opacity: .45 }
:is(.sample-title, .spotlight h2) .badge { font-family: var(--font-sans); vertical-align: middle }

/* Recording a sample */
.sample-dialog { width: 36rem }
.sample-dialog form { gap: .85rem }
.sample-dialog .sketch { max-height: 10rem; border-radius: var(--radius) }
.number-and-name { display: grid; grid-template-columns: 7rem 1fr; gap: 1rem }
.choices { display: flex; flex-flow: row wrap; gap: 0 .5rem; margin: 0; padding: 0; border: 0 }
.choices legend { float: inline-start; width: 5.5rem; margin: 0; padding: .4rem 0 }
.choices > div { display: grid; flex: 1 1 18rem; grid-template-columns: repeat(3, 1fr); gap: .4rem }
.choices label {
  position: relative;
  display: flex;
  align-items: center;
  justify-content: center;
  gap: .4rem;
  padding: .4rem .5rem;
  border: 1px solid var(--border);
  border-radius: 999px;
  font-weight: 400;
  cursor: pointer;
}
.choices [type=radio] { position: absolute; inset: 0; width: 100%; height: 100%; margin: 0; opacity: 0 }
.choices label:has(:checked) {
  border-color: var(--primary);
  background: var(--primary);
  color: var(--primary-foreground);
}
.choices label:has(:focus-visible) { outline: 2px solid var(--ring); outline-offset: 2px }
.ink-choices { min-width: 0 }
.ink-choices > div { display: flex; flex-wrap: wrap; min-width: 0 }
.ink-choices label { flex: 1 1 auto; min-width: 30%; overflow-wrap: anywhere }
.ink-choices button { border-radius: 999px }
.ink-choices :is([role=combobox], .field-error) { flex: 1 0 100% }
.ink-option { display: flex; align-items: center; gap: .5rem }
.swatch {
  flex: none;
  width: .7rem;
  height: .7rem;
  border-radius: 50%;
  box-shadow: 0 0 0 1px var(--paper);
}
.swatch.pale { box-shadow: 0 0 0 2px var(--dark-paper) }

/* Inks */
.inks .swatch { width: 1.75rem; height: 1.75rem }
.ink-name { flex: 1 }
.ink-dialog { width: 26rem }
.ink-dialog .sketch { max-height: 8rem; border-radius: var(--radius) }
.name-and-color { display: grid; grid-template-columns: 1fr 5rem; gap: 1rem }
.name-and-color [type=color] { width: 100% }

/* Couples */
.couple-dialog { width: 36rem }
.contact-fields {
  display: grid;
  grid-template-columns: repeat(auto-fit, minmax(min(13rem, 100%), 1fr));
  gap: .75rem 1rem;
}
.couple-link { font: 500 1.15rem var(--font-heading) }
@media (min-width: 48rem) { .couples td { height: 3.5rem } }
.stage { display: flex; flex-wrap: wrap; align-items: center; gap: .25rem .75rem }
.stage .sketch { width: 5rem; border-radius: 6px }
.invitation {
  display: flex;
  align-items: center;
  justify-content: space-between;
  gap: 1rem;
  overflow-wrap: anywhere;
}
.invitation button { flex: none; background: var(--card) }

/* Marking samples */
.progress-note { display: grid; gap: .25rem }
.progress-note p { max-width: none }
.progress-note .row { --gap: .25rem .75rem }
.sample.waiting { border: 1px dashed var(--primary-text) }
.sample.match { border-color: var(--yes); box-shadow: 0 0 0 1px var(--yes) }
.ribbon { display: flex; align-items: center; gap: .35rem; color: var(--yes); font-weight: 600 }
.sample .ribbon {
  position: absolute;
  inset: -.7rem .75rem auto auto;
  padding: .1rem .7rem;
  border-radius: 999px;
  background: var(--yes);
  color: var(--background);
  font-size: .8125rem;
}
.ribbon svg { fill: currentColor }
.verdict-buttons {
  display: grid;
  grid-template-columns: 1fr 1fr auto;
  align-items: center;
  gap: .5rem;
}
.verdict-buttons :is(.yes, .no) { min-height: 2.6rem }
.verdict-buttons .yes[aria-pressed=true] { background: var(--yes); color: var(--background) }
.verdict-buttons .no[aria-pressed=true] { background: var(--no); color: var(--background) }

/* Findings */
.findings { display: flex; flex-direction: column; gap: 1rem }
.findings h3 { margin-bottom: .4rem }
.findings h3, .caption {
  color: var(--muted-foreground);
  font: 600 .75rem var(--font-sans);
  letter-spacing: .06em;
  text-transform: uppercase;
}
.findings ul { display: grid; gap: .4rem; margin: 0; padding: 0; list-style: none }
.findings li { margin: 0 }
.dislikes li { display: flex; flex-wrap: wrap; align-items: baseline; gap: 0 .75rem }
.dislikes strong { color: var(--no); font: 500 1.35rem var(--font-heading) }
.dislikes strong:not(.as-typed)::first-letter { text-transform: uppercase }
.dislikes span { color: var(--muted-foreground) }
mark {
  padding: 0 .25em;
  border-radius: 4px;
  background: var(--puzzle-tint);
  color: var(--puzzle);
  font-weight: 600;
}
.feature-map {
  display: grid;
  grid-template-columns: fit-content(40%) 1fr;
  align-items: baseline;
  gap: .45rem .9rem;
  margin: auto 0 0;
  padding-top: 1rem;
  border-top: 1px solid var(--border);
}
.feature-map dt { color: var(--muted-foreground); font-weight: 400 }
.feature-map dd { display: flex; flex-wrap: wrap; gap: .3rem; margin: 0 }
.tag {
  position: relative;
  display: inline-block;
  padding: .1rem .55rem;
  border: 1px solid transparent;
  border-radius: .8rem;
  font-size: .8125rem;
}
.tag svg {
  display: inline;
  width: .85rem;
  height: .85rem;
  margin-inline-end: .2rem;
  vertical-align: -.15rem;
}
.tag-cleared { background: var(--yes-tint); color: var(--yes) }
.tag-disliked { background: var(--no); color: var(--background) }
.tag-doubted { background: var(--doubt-tint); color: var(--doubt) }
.tag-unknown { border: 1px dashed var(--border); color: var(--muted-foreground) }
.own-findings { padding-top: 1.5rem; border-top: 1px solid var(--border) }
.legend {
  display: flex;
  flex-wrap: wrap;
  gap: .4rem 1.5rem;
  color: var(--muted-foreground);
  font-size: .8125rem;
}

/* A couple's report */
.tastes {
  display: grid;
  grid-template-columns: repeat(auto-fit, minmax(min(22rem, 100%), 1fr));
  gap: 1.25rem;
}
.taste { display: flex; flex-direction: column; gap: 1rem; margin: 0 }
.taste > header {
  display: flex;
  flex-wrap: wrap;
  align-items: center;
  gap: .25rem .75rem;
  margin: 0;
}
.taste > header h2 { margin-inline-end: auto; overflow-wrap: anywhere }
.taste .findings { flex: 1 }
.sample-line { display: flex; align-items: center; gap: .9rem; text-align: start }
.sample-line .sketch { flex: none; width: 7.5rem; border-radius: 6px }
.sample-title { font: 500 1.1rem var(--font-heading) }
.handed td { padding-block: .5rem }
.handed td::before { min-width: 0; max-width: 100%; white-space: normal }
.verdict-cell { display: grid; justify-items: start; gap: .1rem }
.verdict-cell b { display: flex; align-items: center; gap: .25rem }
.verdict-cell small { color: var(--muted-foreground) }
.said-yes { color: var(--yes) }
.said-no { color: var(--no) }
.doubtful { color: var(--doubt) }
.outlook { font-size: .875rem; font-weight: 500 }
.spotlight {
  display: grid;
  grid-template-columns: minmax(0, 5fr) minmax(0, 7fr);
  overflow: hidden;
  border: 1px solid var(--border);
  border-radius: calc(var(--radius) * 1.5);
  background: var(--card);
}
.spotlight > .sketch { height: 100%; padding: 1rem }
.spotlight-body { display: grid; align-content: center; gap: 1rem; padding: 1.5rem }
.spotlight-body > * { margin-block: 0 }
.spotlight-body h2 { margin-top: -.5rem; font-size: 1.75rem; overflow-wrap: anywhere }
.spotlight .feature-map { padding: 0; border: 0 }
.spotlight .row { --gap: .5rem 1rem }
.ruled-out .sketch { opacity: .6 }
@media (max-width: 44rem) {
  .spotlight { grid-template-columns: minmax(0, 1fr) }
  .spotlight > .sketch { height: auto }
  .spotlight-body { padding: 1rem }
}

/* Samples that both like */
.matches {
  display: flex;
  flex-wrap: wrap;
  align-items: center;
  gap: .75rem 2rem;
  padding: .85rem 1.25rem;
  border-radius: calc(var(--radius) * 1.5);
  background: var(--yes-tint);
}
.matches h2 { margin: 0; font-size: 1.25rem }
.matches ul { display: grid; flex: 1 1 24rem; gap: .6rem; margin: 0; padding: 0; list-style: none }
.matches li {
  display: flex;
  flex-wrap: wrap;
  align-items: center;
  justify-content: space-between;
  gap: .5rem 1rem;
  margin: 0;
}
.matches button { background: var(--yes); color: var(--background) }
