@import "stet/look";

@palette { color: #b5482a; gray: warm }

:root {
  --font-heading: "Iowan Old Style", "Palatino Linotype", Palatino, Georgia, "Liberation Serif", serif;
  --radius: 10px;
}

/* Each basket has a color, which its stops and its parcels' rows share. */
.tint-red { --tint: #dd4438 }
.tint-yellow { --tint: #d99a06 }
.tint-green { --tint: #35994f }
.tint-blue { --tint: #2f7fd6 }
.tint-violet { --tint: #9357cf }

/* The houses take turns at five colors. */
.paint-1 { --wall: #e9b48c }
.paint-2 { --wall: #b9cbb0 }
.paint-3 { --wall: #e5b0a6 }
.paint-4 { --wall: #e6ca92 }
.paint-0 { --wall: #b5c3d4 }

main {
  display: grid;
  grid-template: "stage heading" auto "stage panel" minmax(0, 1fr) / minmax(0, 1fr) min(25rem, 48vw);
  height: 100dvh;
}

main > section { overflow-y: auto }

@media (max-width: 52rem) and (orientation: portrait) {
  main { grid-template: "heading" auto "stage" auto "panel" 1fr / minmax(0, 1fr) }
}

/* In a narrow or a short window it's the page that scrolls, so the heading goes with the controls. */
@media (max-width: 52rem) and (orientation: portrait), (max-height: 32rem) {
  main { height: auto; min-height: 100dvh }
  main > section { overflow-y: visible }
}
