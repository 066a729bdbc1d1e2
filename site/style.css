@import "stet/look";

/* Machinery yellow, on the warm greys of a building site. */
@palette { color: #f5b301; gray: warm }

:root { --radius: 0.6rem }

/* ## Accounts */

.sign-in { width: 100%; max-width: 24rem; margin-inline: auto }
.signed-out { visibility: hidden }
.sign-in-again { width: 26rem; border: 0; background: none; box-shadow: none }
.sign-in-again[open] { display: grid; gap: 1rem }
.sign-in-again > .row { order: -1 }
.sign-in-again::backdrop { background: var(--background) }
fieldset[name=code] { display: contents }

/* ## The frame */

.shell > header { border-bottom: 3px solid var(--primary) }
.me { color: inherit; text-decoration: none; --gap: 0.5rem }
h1, h2, p, li { overflow-wrap: anywhere }
.card h2 { font-size: 1.05rem }

.with-aside { display: grid; gap: 1.25rem; align-items: start; grid-template-columns: minmax(0, 1fr) }
@media (width > 60rem) {
  .with-aside { grid-template-columns: minmax(0, 1fr) 22rem }
}

.details-form .columns { --column-width: 9rem; --gap: 1rem }
.details-form legend { font-weight: 650; margin-bottom: 0.5rem }

/* ## Each builder's colour */

.colour-0 { --hue: 75 }
.colour-1 { --hue: 245 }
.colour-2 { --hue: 150 }
.colour-3 { --hue: 350 }
.colour-4 { --hue: 300 }
.colour-5 { --hue: 195 }
.colour-6 { --hue: 40 }
.colour-7 { --hue: 115 }
[class*=colour-] {
  --solid: oklch(0.68 0.15 var(--hue));
  --tint: light-dark(oklch(0.92 0.065 var(--hue)), oklch(0.37 0.075 var(--hue)));
  --ink: light-dark(oklch(0.32 0.08 var(--hue)), oklch(0.95 0.04 var(--hue)));
}
.builder-name { font-weight: 550 }
.builder-name::before {
  content: ""; display: inline-block; width: 0.7em; height: 0.7em; margin-inline-end: 0.5em;
  border-radius: 0.2em; background: var(--solid);
}

.rates { display: flex; flex-wrap: wrap; gap: 0.4rem; margin: 0; padding: 0; list-style: none }
.rates li { margin: 0; padding: 0.25rem 0.7rem; border-radius: 1rem; background: var(--muted); font-size: 0.875rem }

/* ## Your hires */

.hire-cards { display: grid; gap: 1rem; grid-template-columns: repeat(auto-fill, minmax(min(20rem, 100%), 1fr)) }
.hire-card { display: grid; gap: 0.75rem; align-content: start; color: inherit; text-decoration: none }
.hire-card:hover { border-color: var(--primary) }
