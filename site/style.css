@import "stet/look";

@palette { color: #b8323f; gray: warm }

:root {
  --font-sans: ui-rounded, "Hiragino Maru Gothic ProN", "Trebuchet MS", system-ui, sans-serif;
  --font-heading: Georgia, "Liberation Serif", serif;
  --cream: #fff5df;
  --ink: #3a1626;
  --gold: #ffc94d;
}

html, body { margin: 0; height: 100%; overflow: hidden; background: #1f5a68; }
canvas { position: fixed; inset: 0; width: 100%; height: 100%; cursor: grab; }
canvas:active { cursor: grabbing; }
/* A drag can begin on any of these. A pinch would cancel it, so they only take one while there's a zoom to undo. */
canvas, .column, .toy { touch-action: none; }
.zoomed :is(canvas, .column, .toy) { touch-action: pinch-zoom; }
.no-gpu { position: fixed; inset: 40% 1rem auto; text-align: center; color: var(--cream); }

/* These are placed in the world's units, so they keep to the things that they label. */
.shop { position: fixed; color: var(--ink); line-height: 1.15; user-select: none; -webkit-user-select: none; }
.shop > * { position: absolute; translate: -50% 0; margin: 0; }

/* A browser's minimum font size enlarges these, but to no more than about twice their size, or they'd hide the toys and the totals. The unit lh grows with that minimum, em doesn't, and tan(atan2()) divides them. */
.speech, .price, .hint { --fit: min(1, tan(atan2(2.5em, 1lh))); scale: var(--fit); transform-origin: top; }

.speech {
  left: -3em; bottom: 13em; width: max-content; max-width: calc(24em / var(--fit)); padding: 0.8em 1.2em; transform-origin: bottom;
  border-radius: 1.4em; background: var(--cream); text-align: center; pointer-events: none;
  filter: drop-shadow(0.15em 0.3em 0.3em #0007);
}
.speech::after {
  content: ""; position: absolute; left: 50%; top: calc(100% - 1px); width: 1.6em; height: 1.1em;
  background: inherit; clip-path: polygon(15% 0, 100% 0, 0 100%);
}
.speech p { margin: 0; font-size: 1.2em; font-weight: 700; line-height: 1.15; }
.speech button { margin-top: 0.5em; padding: 0.4em 0.9em; min-height: 0; height: auto; font-size: 1em; pointer-events: auto; }
.speech.spoiled { background: #ffdcd4; animation: wince 0.35s; }
.speech.exact { background: #fff0ae; }
.speech .stars { color: #dd8a00; font-size: 1.7em; line-height: 1; letter-spacing: 0.1em; }
@keyframes wince { 25% { rotate: -2.5deg; } 70% { rotate: 2deg; } }
@media (prefers-reduced-motion) { .speech.spoiled { animation: none; } }

.price {
  left: 10.2em; top: -2.6em; width: calc(6.6em / var(--fit)); padding: 0.3em 0; display: grid; rotate: -3deg;
  border-radius: 0.35em; background: var(--cream); box-shadow: 0.1em 0.15em 0.25em #0007;
  font-family: var(--font-heading); text-align: center; pointer-events: none;
}
.price small { font-size: 0.9em; font-style: italic; color: inherit; }
.price strong { font-size: 2.3em; font-weight: 700; line-height: 1; color: #b8323f; font-variant-numeric: lining-nums; }

/* These have no room to grow at all. So they're set at eight times their size, which is past any minimum font size, and then scaled down. */
.column span, .totals { font-size: calc(8 * var(--size)); scale: calc(1 / 8); }

.column { bottom: -3.4em; width: 3.6em; min-height: 0; padding: 0; border-radius: 0.6em; font-size: 1em; color: var(--cream); }
.column span {
  --size: 0.8em; position: absolute; left: 50%; bottom: calc(0.375em / 8); translate: -50% 0; transform-origin: bottom;
  font-weight: 700; white-space: nowrap; pointer-events: none;
}
/* In the smallest windows they're drawn tall, since they can't be any wider. */
@media (max-width: 440px) and (min-aspect-ratio: 19/20), (max-height: 460px) and (max-aspect-ratio: 19/20) {
  .column span { scale: calc(1 / 8) calc(1.6 / 8); bottom: 0; }
}
.column:hover:enabled { background: #fff3; cursor: pointer; }
.column:disabled { opacity: 0.7; pointer-events: none; }

.toy { width: 3.8em; height: 6.2em; min-height: 0; margin-top: -4.1em; padding: 0; border-radius: 0.6em; font-size: 1em; }
.toy:focus-visible { outline: 2px solid var(--gold); }
@media (hover: hover) { .toy[aria-disabled=false]:hover { background: #fff3; cursor: pointer; } }
.toy[aria-disabled=true] { pointer-events: none; }

.hint {
  position: fixed; translate: -50% 0; width: max-content; max-width: calc(19em / var(--fit)); margin: 0; padding: 0.55em 1.1em;
  border-radius: 1.2em; background: #2a1220d9; color: var(--cream); line-height: 1.25; text-align: center;
  pointer-events: none;
}

.unsaved {
  position: fixed; left: 0; margin: 0; padding: 0.15em 0.6em; border-radius: 0 0.6em 0.6em 0;
  background: #ffdcd4; color: var(--ink); font-size: clamp(0.6rem, 2.6vmin, 1rem); line-height: 1.2; pointer-events: none;
}

main > footer {
  position: fixed; inset: auto 0 0; height: 9vh; min-height: 2.4rem; padding: 0 1.2rem; color: var(--cream);
  display: flex; align-items: center; justify-content: space-between; gap: 0 1rem; pointer-events: none;
}
footer h1 { margin: 0; font: italic 700 1.35rem var(--font-heading); color: var(--gold); white-space: nowrap; }
footer .row { --gap: 0.4rem; flex-wrap: nowrap; pointer-events: auto; }
footer button { color: var(--cream); background: #fff2; border-color: transparent; }
footer button[aria-pressed=true] { color: var(--ink); background: var(--gold); }

/* The margins give back the room that scaling down has left empty. */
.totals {
  --size: 1em; --width: 22em; --height: 2.2em; width: var(--width); height: var(--height); flex: none;
  margin: calc(var(--height) * -7 / 16) calc(var(--width) * -7 / 16);
  display: flex; line-height: 1.15; text-align: center; white-space: nowrap;
}
.totals div { position: relative; flex: auto; }
.totals div + div::before { content: "+"; position: absolute; left: -0.3em; bottom: 0.1em; opacity: 0.6; }
.totals div:last-child::before { content: "="; }
.totals dt { font-size: 0.75em; font-weight: 400; color: inherit; opacity: 0.8; }
.totals dd { margin: 0; font-size: 1.15em; font-weight: 700; font-variant-numeric: tabular-nums; }

dialog { background: var(--cream); color: var(--ink); }
dialog h2 { margin-top: 0; font-style: italic; outline: none; }
dialog ul { margin: 0.8rem 0; padding-left: 1.2rem; list-style: disc; }
dialog li + li { margin-top: 0.35rem; }
dialog > button { margin-top: 0.8rem; }
.pig-pink { --china: #ffc4c0; }
.pig-blue { --china: #a8d0ff; }
.pig-green { --china: #b4eaa0; }
.pig-gold { --china: #ffd95e; }

dialog.pigs { width: min(40rem, 100vw - 1rem); max-width: none; max-height: calc(100dvh - 1rem); padding: clamp(0.5rem, 3vmin, 1.4rem); }
.pigs h2 { margin: 0 auto 0 0; }
.pigs .tiles { display: grid; grid-template-columns: repeat(auto-fit, minmax(15rem, 1fr)); gap: 0.5em; margin-top: 0.5em; }
.tiles button {
  display: grid; grid-template-columns: auto 1fr; align-content: start; gap: 0.1em 0.6em; padding: 0.5em 0.7em;
  border: 2px solid #3a162630; border-radius: 0.8em; background: #fff; color: inherit; line-height: 1.25; text-align: start; cursor: pointer;
}
.tiles svg { grid-row: span 3; width: 2.8em; height: 2.8em; fill: var(--china); stroke-width: 1.2; }
.tiles .name { display: flex; flex-wrap: wrap; justify-content: space-between; gap: 0 0.5em; }
.tiles small { font-size: 0.8em; color: inherit; }
.tiles button:hover { border-color: var(--ink); }
.tiles button[aria-current=true] { border-color: var(--ink); background: color-mix(in srgb, var(--china) 40%, #fff); }
.tiles button[aria-disabled=true] { opacity: 1; border: 2px dashed #3a162650; background: none; cursor: not-allowed; }
.pigs .row { --gap: 0.4rem; flex-wrap: nowrap; }
@media (max-height: 440px) and (max-width: 560px) {
  .pigs .tiles { gap: 2px; margin-top: 2px; }
  .pigs .row button { min-height: 0; height: 1.7rem; padding-block: 0; }
  .tiles button { padding: 0.15em 0.4em; font-size: 0.75rem; line-height: 1.15; }
  .tiles svg { width: 2em; }
}

dialog.news { width: min(26rem, 100vw - 1rem); max-width: none; max-height: calc(100dvh - 1rem); padding: clamp(0.7rem, 4vmin, 1.6rem); background: #fff0ae; text-align: center; }
dialog.news::backdrop { background: none; }
.news h2, .news p { margin: 0 0 0.4em; color: inherit; }
.news > svg { display: block; width: clamp(2rem, 12vmin, 4rem); height: auto; margin: 0 auto 0.4em; color: #b8323f; fill: var(--gold); animation: wince 0.5s 3; }
.news .row { justify-content: center; margin-top: 0.7em; }
@media (prefers-reduced-motion) { .news > svg { animation: none; } }
@media (pointer: coarse) { dl.shortcuts { display: none; } }

/* The bar grows with the picture on a large screen. */
@media (min-width: 1300px) and (min-height: 800px) { html { font-size: min(1.23vw, 2vh); } }
@media (max-height: 480px), (max-width: 640px) and (min-aspect-ratio: 19/20) {
  /* Below its wooden lip, the counter's front is as little as 7.8vh high. */
  main > footer { height: 7.8vh; min-height: 0; font-size: min(0.7rem, 3.1vh); }
  footer button { min-height: 0; height: min(1.6rem, 7.8vh); padding-block: 0; font-size: 0.75rem; }
  .totals { --height: 1.9em; line-height: 1; }
  .totals dt { font-size: 0.8em; }
  .totals dd { font-size: 1.1em; }
}
@media (max-width: 540px) and (min-aspect-ratio: 19/20) {
  main > footer { height: auto; min-height: 7.8vh; padding: 0 0.3rem; flex-wrap: wrap; justify-content: space-around; gap: 0; }
  footer button { padding-inline: 0.3rem; }
  .totals { --width: 19.2em; }
}
/* Buttons that have words give up their icons, to keep to one row. */
@media (max-width: 380px), (max-width: 720px) and (min-aspect-ratio: 19/20), (min-width: 961px) and (max-width: 1040px) {
  footer button:not(.icon) svg { display: none; }
}
@media (max-width: 960px) { footer h1 { position: absolute; clip-path: inset(50%); } }
@media (max-aspect-ratio: 19/20) { main > footer { height: auto; min-height: 11.5vh; flex-direction: column; justify-content: space-evenly; } }
