header { grid-area: heading; display: grid; gap: 0.5rem; padding: 0.9rem 1.4rem 0 }
h1, h2, p, dl, dd, ul { margin: 0 }
.masthead { display: flex; align-items: center; margin-right: -0.5rem }
h1 { flex: 1; font-size: 1.05rem; font-style: italic; color: var(--primary-text) }
h2 { font-size: 1.7rem; line-height: 1.15 }
h2 small { font-size: inherit; font-weight: 400; color: var(--muted-foreground) }
.story { color: var(--muted-foreground); font-size: 0.95rem; line-height: 1.4 }

section { grid-area: panel; display: flex; flex-direction: column; gap: 0.75rem; padding: 0.85rem 1.4rem 1rem }

dl { display: flex; gap: 1.5rem; padding: 0.4rem 0; border-block: 1px solid var(--border) }
dl div { display: flex; align-items: baseline; gap: 0.45rem }
dt { color: var(--muted-foreground); font-size: 0.9rem }
dd { font-size: 1.45rem; font-weight: 700; font-variant-numeric: tabular-nums }

ul { display: grid; gap: 0.3rem; padding: 0; list-style: none }

/* A long touch asks for a forecast, and shouldn't select the words. */
.ways { -webkit-user-select: none; user-select: none }

li { display: flex; align-items: center; gap: 0.7rem; margin: 0 }
.tile { flex: none; width: 2.6rem; padding: 0.1rem; border-radius: 0.5rem; border-bottom: 3px solid var(--tint); background: color-mix(in srgb, var(--tint) 20%, #fffaf0) }
.about { flex: 1; display: grid; line-height: 1.25 }
.about small { color: var(--muted-foreground); font-size: 0.85rem; text-wrap: balance }
.wanted { display: none }
.delivered small { color: light-dark(#1d7535, #7fd694); font-weight: 600 }
.ways { flex: none; display: grid; gap: 0.15rem; width: 5.2rem }
li button { border: 2px solid var(--tint) }

/* One button takes the room of two, so that nothing slides under the second half of a double click. */
.has-room-for-two { width: 6.2rem; height: 3.7rem; grid-auto-rows: minmax(0, 1fr) }
.has-room-for-two button { min-height: 0; padding: 0; font-size: 0.85rem }
.has-room-for-two :only-child { margin-block: 0.7rem }

li button.out-of-reach { border: 1px dashed var(--border); background: none; box-shadow: none; color: var(--muted-foreground); cursor: not-allowed }
li button.hinted { background: #ffd95e; color: #2b1d1a }

.news { padding: 0.65rem 0.85rem; border-radius: var(--radius); background: var(--muted); font-size: 0.9rem; line-height: 1.4 }
.news p:first-child { font-weight: 600 }
.victory { display: grid; justify-items: center; gap: 0.3rem; padding: 1.2rem; border-radius: var(--radius); text-align: center; background: light-dark(#fff1cf, #3d3220); --star-size: 2.2rem }
.onward { display: flex; flex-wrap: wrap; justify-content: center; gap: 0.5rem; margin-top: 0.5rem }
.onward > :not(.primary) { background: var(--background) }
h3 { margin: 0; font-size: 1.4rem }

/* Each icon is above its word, so that all five fit in one row. */
.tools { display: flex; gap: 0.4rem }
.tools button { flex: 1; flex-direction: column; gap: 0.1rem; height: auto; padding: 0.3rem 0.2rem 0.2rem; font-size: 0.8rem; line-height: 1.2 }

/* These stop at the window's edge, over whatever is there, so they're seen without anything moving.
   They leave half the window for the controls to scroll through. */
.notices { position: sticky; inset-block: 0.25rem; z-index: 1; flex: none; max-height: 50dvh; overflow-y: auto; border-radius: var(--radius); font-size: 0.9rem; line-height: 1.3 }

/* With nothing to say, they're taken out of the column, where they'd still add a gap. They can't be
   hidden, since a screen reader only announces changes to a live region that's already there. */
.notices:not(:has(p)) { position: absolute }

/* The keyboard's focus scrolls a button clear of them. */
section:has(.notices p) :is(.ways, .tools) button { scroll-margin-bottom: 7rem }

.why-aboard p { padding: 0.25rem 0.85rem; background: light-dark(#fff1cf, #3d3220) }
.dead-end { display: flex; align-items: center; gap: 0.75rem; padding: 0.6rem 0.85rem; background: light-dark(#fde0d7, #4d261c) }
.dead-end button { flex: none; background: var(--background) }
.setting { margin-top: auto; color: var(--muted-foreground); font-size: 0.85rem }

/* The rest is for the layouts that style.css lists. */

/* Narrow: the parcels are a row of tiles, so that they stay on the screen with the picture. */
@media (max-width: 52rem) {
  header { padding: 0.4rem 0.9rem 0.6rem; gap: 0.15rem }
  h2 { font-size: 1.3rem }
  .story { font-size: 0.85rem; line-height: 1.3 }
  section { gap: 0.55rem; padding: 0.2rem 0.9rem 1rem }
  dl { justify-content: center; padding: 0.1rem 0; border-top: 0 }
  dd { font-size: 1.2rem }

  ul { display: flex; justify-content: center; gap: 0.25rem }
  li { position: relative; flex: 0 1 5.5rem; flex-direction: column; gap: 0.15rem; min-width: 0; font-size: 0.8rem }
  .ways { width: 100% }
  li button { min-width: 0; min-height: 2.5rem; padding-inline: 0; font-size: 0.8rem }
  .has-room-for-two { height: 4.65rem }
  .has-room-for-two button { font-size: 0.75rem }

  /* This stretches a parcel's one button over its whole tile, so a finger can press the icon too.
     With two buttons, that wouldn't say which was meant. */
  li button:only-child::after { content: ""; position: absolute; inset: 0 }

  /* A tile has no room for the parcel's name and place, so only a screen reader gets those. */
  .about { flex: none }
  .about span, .about small { position: absolute; width: 1px; height: 1px; overflow: hidden; clip-path: inset(50%) }
  .delivered b::after { content: " ✓"; color: light-dark(#1d7535, #7fd694) }
  .wanted { display: block; flex: 1; font-size: 0.72rem; line-height: 1.15; text-align: center }
  kbd { display: none }
  .victory { padding: 0.7rem }
}

/* Narrow or short: both notices have to fit under house 12's buttons on a phone, and under the story
   when it's on its side. */
@media (max-width: 52rem), (max-height: 32rem) and (orientation: landscape) {
  .dead-end { padding-block: 0.3rem }
  .why-aboard { font-size: 0.8rem }
}

/* Cramped: the picture takes half the width, so a row that's too long goes on to another line. */
@media (max-width: 40rem) and (orientation: landscape) {
  .masthead, dl, ul, .tools, .dead-end { flex-wrap: wrap }
  .dead-end { gap: 0.2rem; font-size: 0.8rem }
  h1 { flex-basis: 100% }
  dl { gap: 0 1.5rem }
  li { flex: 1 1 3.7rem; max-width: 5.5rem }
}
