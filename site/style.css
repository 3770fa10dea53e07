@import "stet/look";

@palette { color: #b5482a; gray: warm }

:root {
  --font-heading: "Iowan Old Style", "Palatino Linotype", Palatino, Georgia, "Liberation Serif", serif;
  --radius: 10px;
}

/* Each basket has a color, which its stops and its parcels' rows share. */
.tint-red { --tint: #dd4438 }
.tint-yellow { --tint: #d99a06 }
.tint-green { --tint: #35994f }
.tint-blue { --tint: #2f7fd6 }
.tint-violet { --tint: #9357cf }

/* The houses take turns at five colors. */
.paint-1 { --wall: #e9b48c }
.paint-2 { --wall: #b9cbb0 }
.paint-3 { --wall: #e5b0a6 }
.paint-4 { --wall: #e6ca92 }
.paint-0 { --wall: #b5c3d4 }

/* The layouts

   The picture is beside the heading and the controls, and only the controls scroll, unless a layout
   here says otherwise. Every window is wide or narrow, and may have some of the other three too.

   Wide      over 52rem wide               The parcels are a list, and the picture has a margin.
   Narrow    up to 52rem wide              The parcels are a row of tiles, and the words are smaller.
   Stacked   narrow, portrait              Everything is in one column, and the whole page scrolls.
   Short     up to 32rem high, landscape   The heading scrolls too, and the picture stays beside it.
   Cramped   up to 40rem wide, landscape   A row that's too long goes on to another line.

   A laptop, 1280 by 800, is wide.
   A phone, 390 by 800, is narrow and stacked.
   A phone on its side, 844 by 340, is wide and short.
   A laptop at 400% zoom, 480 by 230, is narrow, short and cramped.

   CSS can't name a media query, so here and in panel.css and scene.css, each block has its layout's
   name above it, and a layout's query is always written the same way. Two details have widths of
   their own: the baskets' tags in rigging.css, and the list of keys in help.css. */
main {
  display: grid;
  grid-template: "stage heading" auto "stage panel" minmax(0, 1fr) / minmax(0, 1fr) min(25rem, 48vw);
  height: 100dvh;
}

main > section { overflow-y: auto }

/* Stacked */
@media (max-width: 52rem) and (orientation: portrait) {
  main { grid-template: "heading" auto "stage" auto "panel" 1fr / minmax(0, 1fr) }
}

/* Stacked or short: it's the page that scrolls, so the heading goes with the controls. */
@media (max-width: 52rem) and (orientation: portrait), (max-height: 32rem) and (orientation: landscape) {
  main { height: auto; min-height: 100dvh }
  main > section { overflow-y: visible }
}
