@import "stet/look";

@palette { color: #4f46a5; gray: warm }

:root { --radius: 0.6rem; --font-size: 0.9375rem; --font-heading: ui-serif, Charter, Georgia, serif }
main { overflow-wrap: anywhere }

/* The two homes. Amber and blue differ in lightness too, so they stay apart without color vision. */
.home-first { --solid: #eda63f; --on-solid: #3b2503; --tint: light-dark(#fcebcd, #4a3515); --ink: light-dark(#684004, #fbdda9) }
.home-second { --solid: #3472b5; --on-solid: #fff; --tint: light-dark(#d6e6f8, #1b3350); --ink: light-dark(#17436f, #bcd9f8) }
.dot::before { content: ""; display: inline-block; width: 0.7em; height: 0.7em; margin-inline-end: 0.5em; border-radius: 50%; background: var(--solid) }

/* The frame */
.brand { min-width: 0 }
.brand span { max-width: min(18rem, 60vw); overflow: hidden; text-overflow: ellipsis; white-space: nowrap }
nav .badge { border-radius: 1rem; background: var(--primary); color: var(--primary-foreground) }
main > :is(.with-aside, .editor, .columns, form) { margin-top: 1.5rem }
main > form, p.alert, p.fine-print { max-width: none }
[role=combobox] { width: 100% }
.invite > button { align-self: end }
.with-aside { display: grid; grid-template-columns: minmax(0, 1fr) 20rem; gap: 2rem; align-items: start }
.tonight { gap: 1rem; justify-content: start }
.tonight hgroup { flex: 1 1 12rem }
.emblem { flex: none; display: grid; place-items: center; width: 3.5rem; height: 3.5rem; margin: 0; border-radius: 1rem; background: var(--solid); color: var(--on-solid) }
.emblem svg { width: 1.75rem; height: 1.75rem }

/* A grid of nights */
.nights { display: grid; grid-template-columns: repeat(7, minmax(0, 1fr)); row-gap: 0.4rem; --corner: 0.9rem; --handover: 3px }
.weekday { padding-inline: 0.7rem; color: var(--muted-foreground); font-size: 0.8rem; white-space: nowrap }
.night { position: relative; display: flex; flex-direction: column; align-items: start; justify-content: start; gap: 0.1rem; width: auto; min-width: 0; height: auto; min-height: 5.5rem; padding: 0.5rem 0.7rem; border-radius: 0; background: var(--tint); color: var(--ink) }
.night > span { max-width: 100%; overflow: hidden; text-overflow: ellipsis; white-space: nowrap }
.night .date { margin-bottom: auto; font-size: 0.85rem; font-variant-numeric: tabular-nums }
.night .parent { font-weight: 600 }
.night .source { font-size: 0.72rem; font-weight: 400 }
.night.arrives { margin-inline-start: var(--handover); border-start-start-radius: var(--corner); border-end-start-radius: var(--corner) }
.night.leaves { margin-inline-end: var(--handover); border-start-end-radius: var(--corner); border-end-end-radius: var(--corner) }
.night.swapped .source { padding-inline: 0.5em; border-radius: 1em; background: var(--solid); color: var(--on-solid); font-weight: 600 }
.night.holiday .source { padding-inline: 0.4em; border-radius: 0.3em; background: var(--background); box-shadow: inset 0 0 0 1px var(--solid); font-weight: 600 }
.night.past { background: color-mix(in srgb, var(--tint) 45%, transparent) }
.night.past .parent { font-weight: 400 }
.night.proposed { background: repeating-linear-gradient(135deg, var(--tint) 0 6px, color-mix(in srgb, var(--tint) 35%, var(--background)) 6px 12px) }
.night.unplanned { color: var(--muted-foreground) }
.night[aria-current] .date { padding-inline: 0.5em; border-radius: 1em; background: var(--foreground); color: var(--background); font-weight: 600 }
button.night:enabled:hover { box-shadow: inset 0 0 0 1px var(--ink) }
button.night:enabled[aria-pressed=true] { box-shadow: inset 0 0 0 2px var(--ink) }
.night:focus-visible { z-index: 1 }
.cycle .night { align-items: center; min-height: 3.6rem; padding-inline: 1px; opacity: 1 }
.cycle .night:disabled { cursor: default }
.cycle .weekday { padding: 0; text-align: center }
.request .parent { font-size: 0.78rem }
.night-panel { --gap: 0.5rem }

/* Totals */
.share { display: flex; gap: 2px; height: 0.6rem }
.share span { border-radius: 1rem; background: var(--solid) }
.totals { display: grid; grid-template-columns: minmax(0, 1fr); gap: 0.5rem }
.totals > div { display: grid; grid-template-columns: 1fr auto; gap: 0 1rem; align-items: baseline }
.totals dt { color: var(--foreground) }
.totals dd { margin: 0; font-weight: 600 }
.totals dd.muted { grid-column: 1 / -1; font-size: 0.8rem; font-weight: 400 }

/* A proposal and its effect */
.review { display: grid; grid-template: "effect request" auto "effect answer" 1fr / minmax(0, 1fr) 23rem; gap: 1rem 2rem; align-items: start }
.request { grid-area: request }
.effect { grid-area: effect; min-width: 0; --gap: 0.75rem }
.answer { grid-area: answer; --gap: 0.5rem }
.moves-list { display: grid; gap: 0.4rem; margin: 0; padding: 0; list-style: none }
.moves-list li { display: grid; grid-template-columns: 1fr 1fr; gap: 0.5rem }
.remark { padding: 0.6rem 0.8rem; border-radius: var(--radius); background: var(--muted); white-space: pre-line }
.fine-print { font-size: 0.8rem }
.in-line > .review { margin-top: 1rem }
.passed-over .stack { --gap: 0.25rem }
.turn { min-width: 0 }
.turn + .turn { margin-top: 0.75rem; padding-top: 1.5rem; border-top: 1px solid var(--border) }

.impact { display: grid; grid-template-columns: repeat(6, minmax(0, 1fr)); gap: 0.5rem }
.impact > div { grid-column: span 2; display: flex; flex-direction: column; gap: 0.25rem; padding: 0.8rem; border: 1px solid var(--border); border-radius: 0.8rem; background: var(--card) }
.impact > .away { grid-column: span 3 }
.impact dt { margin-bottom: auto; color: var(--foreground) }
.impact dd { margin: 0 }
.impact .dates { color: var(--muted-foreground); font-size: 0.8rem }
.figure { font-size: 1.15rem; font-weight: 600; font-variant-numeric: tabular-nums }
.away .figure { font-size: 1.9rem; line-height: 1.2 }
.figure .was { color: var(--muted-foreground); font-weight: 400 }
.figure small { display: inline; font-size: 0.85rem; font-weight: 400 }

.timeline { overflow-x: auto }
.timeline p { margin-block: 0.4rem 0.2rem; font-weight: 600 }
.stays, .axis { display: flex; margin: 0; padding: 0; list-style: none }
.stays li { flex-basis: 0; min-width: 0; margin: 0 }
.stay { overflow: hidden; border-radius: 0.45rem; background: var(--solid); box-shadow: inset 0 0 0 1px var(--background); color: var(--on-solid); font-size: 0.75rem; font-weight: 600; line-height: 2.2rem; text-align: center; white-space: nowrap }
.stay.began-earlier { border-start-start-radius: 0; border-end-start-radius: 0; mask-image: linear-gradient(to right, #0003, #000 0.6rem) }
.stay.ends-later { border-start-end-radius: 0; border-end-end-radius: 0; mask-image: linear-gradient(to left, #0003, #000 0.6rem) }
.axis { height: 1.8rem; margin-top: 3px; overflow: hidden }
.axis > span { position: relative; flex: 1 1 0; border-top: 4px solid transparent }
.axis .moved { border-color: var(--foreground) }
.axis small { position: absolute; top: 3px; padding-inline-start: 3px; border-inline-start: 1px solid var(--muted-foreground); font-size: 0.72rem; white-space: nowrap }
.legend { gap: 0.25rem 1rem }
.dot.moves::before { height: 4px; width: 1em; border-radius: 0; background: var(--foreground); vertical-align: middle }

/* The editors */
.editor { display: grid; grid-template-columns: minmax(0, 1fr) 27rem; gap: 2rem; align-items: start }
.editor > .stack { min-width: 0; --gap: 0.75rem }
.presets { display: grid; grid-template-columns: repeat(auto-fit, minmax(max(9rem, 30%), 1fr)); gap: 0.5rem }
.preset { display: grid; grid-template-columns: 1fr; align-content: space-between; gap: 0.5rem; height: auto; padding: 0.7rem; border: 1px solid var(--border); border-radius: 0.8rem; background: var(--card); font-weight: 600; text-align: start; white-space: normal }
.preset[aria-pressed=true] { border-color: var(--primary); box-shadow: 0 0 0 1px var(--primary) }
.swatches { display: grid; grid-template-columns: repeat(7, 1fr); gap: 2px }
.swatches span { height: 0.55rem; border-radius: 2px; background: var(--solid) }
.pattern-controls { align-items: end }

/* Open proposals */
.waiting { display: grid; grid-template-columns: repeat(auto-fit, minmax(min(100%, 26rem), 1fr)); gap: 0.5rem; padding: 0; list-style: none }
.waiting li { position: relative; display: flex; align-items: center; gap: 1rem; margin: 0; padding: 0.7rem 1rem; border: 1px solid var(--border); border-radius: 0.8rem; background: var(--card) }
.waiting li:hover, .waiting .to-answer { border-color: var(--primary) }
.waiting div { display: grid; flex: 1 }
.waiting small { color: var(--muted-foreground) }
.waiting a { color: inherit; font-weight: 600; text-decoration: none }
.waiting a::after { content: ""; position: absolute; inset: 0 }

/* Holidays */
.holidays > li { flex-wrap: wrap }
.holidays > li > div { flex: 1 1 16rem; --gap: 0.25rem }
.weekday-rule:not([hidden]) { display: grid; grid-template-columns: 1fr 1fr; gap: 0.75rem }
.weekday-rule > :first-child { grid-column: 1 / -1 }

/* A year */
.year { display: grid; grid-template-columns: repeat(auto-fill, minmax(10rem, 1fr)); gap: 1.25rem; align-items: start }
.small-month { display: grid; grid-template-columns: repeat(7, 1fr); gap: 2px; color: inherit; text-decoration: none; break-inside: avoid }
.small-month strong { grid-column: 1 / -1 }
.small-month:hover strong { text-decoration: underline }
.small-month span { display: grid; place-items: center; aspect-ratio: 1; border-radius: 4px; background: var(--tint); color: var(--ink, var(--muted-foreground)); font-size: 0.68rem }
.small-month .swapped { background: var(--solid); color: var(--on-solid); font-weight: 700 }
.small-month .holiday { border-radius: 50%; box-shadow: inset 0 0 0 1.5px var(--ink) }
.small-month .today { outline: 2px solid var(--foreground) }

/* Signing in */
.welcome { display: flex; flex-wrap: wrap; align-items: center; align-content: center; gap: 2rem 5rem; max-width: 66rem; min-height: 100dvh; margin-inline: auto; padding: 1.5rem }
.pitch { flex: 1 1 22rem }
.pitch h1 { font-size: clamp(1.7rem, 4vw, 2.7rem); line-height: 1.1 }
.sign-in { width: 100%; max-width: 24rem; margin-inline: auto }
.signed-out { visibility: hidden }
.sign-in-again { width: 26rem; border: 0; background: none; box-shadow: none }
.sign-in-again[open] { display: grid; gap: 1rem }
.sign-in-again > .row { order: -1 }
.sign-in-again::backdrop { background: var(--background) }
fieldset[name=code] { display: contents }

@media (width < 60rem) {
  .with-aside, .editor { grid-template-columns: minmax(0, 1fr); gap: 1.25rem }
  .night .parent { font-size: 0.85rem }
  .review { grid-template: "request" "effect" "answer" / minmax(0, 1fr) }
}

@media (width < 40rem) {
  .nights { margin-inline: -0.5rem; --corner: 0.6rem; --handover: 1.5px }
  .weekday { padding: 0; text-align: center }
  .night { align-items: center; min-height: 4rem; padding: 0.35rem 1px }
  .night .parent { font-size: 0.78rem }
  .night .source { font-size: 0.62rem }
  .night.swapped .source { padding-inline: 0.25em }
  .night.holiday .source { padding-inline: 1px; font-weight: 500; letter-spacing: -0.02em }
  .impact > div { padding-inline: 0.45rem }
  .waiting li { flex-direction: column; align-items: start; gap: 0.3rem }
}

@media print {
  main { print-color-adjust: exact }
  .tonight, .waiting, .night-panel, .period-picker button { display: none }
}
