@import "stet/look";

/* Machinery yellow, on the warm greys of a building site. */
@palette { color: #f5b301; gray: warm }

:root {
  --radius: 0.6rem;
  --hatching: repeating-linear-gradient(135deg, var(--muted) 0 6px, var(--card) 6px 12px);
}

/* ## Accounts */

.sign-in { width: 100%; max-width: 24rem; margin-inline: auto }
.signed-out { visibility: hidden }
.sign-in-again { width: 26rem; border: 0; background: none; box-shadow: none }
.sign-in-again[open] { display: grid; gap: 1rem }
.sign-in-again > .row { order: -1 }
.sign-in-again::backdrop { background: var(--background) }
fieldset[name=code] { display: contents }

/* ## The frame */

.shell > header { border-bottom: 3px solid var(--primary) }
.me { color: inherit; text-decoration: none; --gap: 0.5rem }
h1, h2, p, li { overflow-wrap: anywhere }
.card h2 { font-size: 1.05rem }

.with-aside { display: grid; gap: 1.25rem; align-items: start; grid-template-columns: minmax(0, 1fr) }
@media (width > 60rem) {
  .with-aside { grid-template-columns: minmax(0, 1fr) 22rem }
}

.hire .edit { margin-inline-start: 0.25rem; font-weight: 550 }
.people li { flex-wrap: wrap; row-gap: 0.4rem }
.people li > div { flex: 1 1 11rem }
.people small { white-space: normal }

@media (width < 40rem) {
  .hire .card { padding-inline: 0.75rem }
  .hire [role=tablist] { flex-wrap: wrap; justify-content: space-between; gap: 0 0.35rem }
  .hire [role=tab] { font-size: 0.8rem }
  .people li > div { flex-basis: 100% }
  .people li > button:first-of-type { margin-inline-start: auto }
}

.details-form { max-width: none }
.details-form .columns { --column-width: 9rem; --gap: 1rem }
.details-form legend { font-weight: 650; margin-bottom: 0.5rem }

/* ## Each builder's colour */

.colour-0 { --hue: 75 }
.colour-1 { --hue: 245 }
.colour-2 { --hue: 150 }
.colour-3 { --hue: 350 }
.colour-4 { --hue: 300 }
.colour-5 { --hue: 195 }
.colour-6 { --hue: 40 }
.colour-7 { --hue: 115 }
[class*=colour-] {
  --solid: oklch(0.68 0.15 var(--hue));
  --tint: light-dark(oklch(0.92 0.065 var(--hue)), oklch(0.37 0.075 var(--hue)));
  --ink: light-dark(oklch(0.32 0.08 var(--hue)), oklch(0.95 0.04 var(--hue)));
}
.builder-name { font-weight: 550 }
.builder-name::before {
  content: ""; display: inline-block; width: 0.7em; height: 0.7em; margin-inline-end: 0.5em;
  border-radius: 0.2em; background: var(--solid);
}

.rates { display: flex; flex-wrap: wrap; gap: 0.4rem; margin: 0; padding: 0; list-style: none }
.rates li { margin: 0; padding: 0.25rem 0.7rem; border-radius: 1rem; background: var(--muted); font-size: 0.875rem }

/* ## Your hires */

.hire-cards { display: grid; gap: 1rem; grid-template-columns: repeat(auto-fill, minmax(min(20rem, 100%), 1fr)) }
.hire-card { display: grid; gap: 0.75rem; align-content: start; color: inherit; text-decoration: none }
.hire-card > * { margin: 0 }
.hire-card:hover { border-color: var(--primary) }
.hire-card dl { display: flex; gap: 1.75rem; margin: 0; padding-top: 0.75rem; border-top: 1px solid var(--border) }
.hire-card dt { font-size: 0.8rem; color: var(--muted-foreground) }
.hire-card dd { margin: 0; font-size: 1.15rem; font-weight: 650 }

/* ## The welcome */

.welcome { display: grid; gap: 2.5rem 4rem; align-items: center; max-width: 62rem; margin-inline: auto; padding: clamp(1.5rem, 9vh, 6rem) 1.25rem }
@media (width > 50rem) {
  .welcome { grid-template-columns: minmax(0, 1fr) 24rem }
}
.welcome > :first-child h1 { font-size: clamp(1.9rem, 5vw, 2.9rem); line-height: 1.08 }
.wordmark { display: flex; align-items: center; gap: 0.6rem; font-size: 1.1rem; font-weight: 700 }
.wordmark svg { box-sizing: content-box; padding: 0.4rem; border-radius: 0.6rem; background: var(--primary); color: var(--primary-foreground) }

.example { margin: 0.5rem 0 0 }
.example figcaption { margin: 0; font-size: inherit; color: inherit }
.example-week { display: grid; grid-template-columns: repeat(7, 1fr); gap: 4px; border-bottom: 5px solid var(--foreground) }
.example-week span { padding-block: 1rem; border-radius: 0.4rem 0.4rem 0 0; text-align: center; font-weight: 600; background: var(--tint); color: var(--ink) }
.example-week .idle { background: var(--hatching); font-weight: 400; color: var(--muted-foreground) }

.steps { grid-column: 1 / -1; display: grid; grid-template-columns: repeat(auto-fit, minmax(14rem, 1fr)); gap: 1.5rem; padding: 0; list-style: none; counter-reset: step }
.steps li { display: grid; gap: 0.25rem; align-content: start; margin: 0; padding-top: 0.75rem; border-top: 3px solid var(--primary); color: var(--muted-foreground) }
.steps b { color: var(--foreground) }
.steps b::before { counter-increment: step; content: counter(step) ". " }

/* ## The calendar */

.month { display: grid; grid-template-columns: repeat(7, minmax(0, 1fr)); gap: 4px }
.month h3 { grid-column: 1 / -1; font-size: 1rem }
.weekday { padding-inline: 0.5rem; font-size: 0.75rem; color: var(--muted-foreground) }

.day {
  position: relative; display: grid; grid-template: auto 1fr / 1fr auto; align-items: start; gap: 0;
  height: 4.25rem; min-width: 0; padding: 0.35rem 0.5rem 0.6rem; text-align: start; font-size: 0.85rem;
  border: 1px solid var(--border); border-radius: 0.4rem; background: var(--card); opacity: 1;
}
.day:enabled:hover { border-color: var(--foreground) }
.day.outside, .day.past:not(.held) { border-color: transparent; background: none; color: var(--muted-foreground) }
.day.outside { opacity: 0.5 }
.day.past:not(.held) .day-number { text-decoration: line-through }
.day[aria-current] .day-number { font-weight: 750; text-decoration: underline 2px; text-underline-offset: 3px }
.day .caption {
  grid-column: 1 / -1; align-self: end; overflow: hidden; white-space: nowrap; text-overflow: ellipsis;
  color: var(--muted-foreground);
}
.day.on_site { background: var(--hatching) }
.day.held { border-color: transparent; background: var(--tint); color: var(--ink) }
.day.held .caption { color: inherit; font-weight: 600 }
.day.changed, .swatch.changed { outline: 3px solid var(--primary); outline-offset: -2px }
.day.unsaved { outline: 2px dashed var(--foreground); outline-offset: -2px }

/* A track runs under the days that the machine is on site for. */
.day:is(.arriving, .on_site, .spare)::after { content: ""; position: absolute; inset: auto -3px -1px; height: 5px }
.day:is(.arriving, .on_site)::after, .swatch.on_site { background: var(--foreground) }
.day.spare::after, .swatch.spare {
  background: repeating-linear-gradient(90deg, var(--muted-foreground) 0 4px, transparent 4px 8px);
}

.legend { display: flex; flex-wrap: wrap; gap: 0.25rem 1.25rem; margin: 0; padding: 0; list-style: none }
.legend li { display: flex; align-items: center; gap: 0.4rem; margin: 0; font-size: 0.8rem; color: var(--muted-foreground) }
.swatch { width: 1.25rem; height: 5px }
.swatch.changed { height: 0.85rem; border-radius: 0.2rem }

.save-bar {
  position: sticky; bottom: 0.75rem; z-index: 5; display: flex; flex-wrap: wrap; gap: 0.5rem 1rem;
  align-items: center; justify-content: space-between; margin-top: 1rem; padding-block: 0.75rem;
  border: 2px solid var(--primary); box-shadow: 0 6px 24px rgb(0 0 0 / 0.18);
}

.save-bar :is(div, p) { margin: 0 }
.save-bar .refusals { flex-basis: 100% }

/* However much the bar has to say, it leaves room to scroll the days that it covers into sight. */
.save-bar [role=status] { max-height: 30dvh; overflow-y: auto }
.save-bar [role=status] .row { padding-block: 0.4rem }
.save-bar [role=status] button { outline-offset: -2px }

@media (width < 40rem) {
  .save-bar .row, .save-bar button { flex: auto }
  .month { gap: 2px }
  .weekday { padding-inline: 0.2rem }
  .day { height: 3.5rem; padding-inline: 0.2rem; font-size: 0.75rem }
  .day .caption { font-size: 0.68rem; text-overflow: clip }
}

/* ## The price */

.your-share { --gap: 0.35rem }
.amount { font-size: 2.25rem; font-weight: 700; line-height: 1.1; font-variant-numeric: tabular-nums }
.typed { white-space: pre-wrap }

/* A phone has no room for the last column, which is only the difference of the two before it. */
@media (width < 40rem) {
  .shares :is(th, td):nth-child(5) { display: none }
  .shares :is(th, td) { min-width: 0; padding-inline: 0.25rem; overflow-wrap: normal }
  .shares .builder-name { overflow-wrap: anywhere }
}

/* ## What to do next */

.next-step { display: flex; flex-wrap: wrap; gap: 0.75rem 1rem; align-items: center; justify-content: space-between; padding-block: 1rem }
.next-step :is(div, h2, p, button) { margin: 0 }
.next-step.urgent { border-color: var(--primary); background: color-mix(in oklab, var(--primary) 14%, var(--card)) }
.next-step.booked { border-color: var(--success); background: var(--success-soft) }

/* ## A proposal */

/* Dashes set what's only proposed apart from what's booked. */
.proposal .card, .proposal.card { border: 2px dashed var(--muted-foreground); box-shadow: none }
.changed-days .list { max-height: 24rem; overflow-y: auto }
.changed-days small { white-space: normal }

/* ## The run sheet */

/* The line down the side is solid while the machine is on site, like the calendar's track. */
.legs { margin: 0; padding: 0; list-style: none }
.legs > li {
  display: flex; flex-wrap: wrap; gap: 0.15rem 1rem; align-items: start; margin: 0;
  padding: 0.7rem 0.75rem; border-inline-start: 5px solid var(--foreground);
}
.legs > .gap { background: var(--muted) }
.legs > .sent-back { border-inline-start: 5px dotted var(--border); background: none; color: var(--muted-foreground) }
.when { flex: 0 0 13rem; font-variant-numeric: tabular-nums }
.when .badge { margin-inline-start: 0.5rem }
.what { flex: 1 1 11rem; display: grid }
.what small { color: var(--muted-foreground) }
.trucks { --gap: 0.35rem }
.order { padding: 0.75rem; border-radius: var(--radius); background: var(--muted) }

/* ## Messages */

.messages { max-width: 48rem }
.messages form { max-width: none; gap: 0.5rem }
.history { display: grid; gap: 0.6rem; margin: 0; padding: 0; list-style: none }
.history li { display: flex; gap: 0.75rem; align-items: start; margin: 0; padding-inline: 0.75rem; color: var(--muted-foreground) }
.history .message { padding-block: 0.75rem; border-radius: var(--radius); background: var(--muted); color: inherit }
.history .entry { flex: 1; min-width: 0 }
.history .from-organiser { box-shadow: inset 0 0 0 2px var(--primary) }
.history .badge { margin-bottom: 0.25rem; background: var(--card) }
.history .from-organiser .badge { background: var(--primary); color: var(--primary-foreground) }

/* Stacked accents in a name or a message could otherwise be drawn over its mark. */
.history .message :is(b, p) { display: block; overflow: clip }
.history p { margin: 0; max-width: none }
.history time { font-size: 0.8rem; white-space: nowrap; color: var(--muted-foreground) }
