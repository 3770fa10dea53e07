.stage {
  grid-area: stage;
  position: relative;
  overflow: hidden;
  background: linear-gradient(var(--sky-high), var(--sky-low) 80%);
  -webkit-user-select: none;
  user-select: none;
}

svg { display: block; width: 100%; height: 100%; overflow: visible }

/* The houses take turns at morning, noon, sunset and night. */
.hour-1 { --sky-high: #8ec5e6; --sky-low: #fde9cf; --sun: #fff3c4; --cloud-opacity: 0.85; --town: #b9bfd0; --far-window: #d9dbe4; --pavement: #a9a39f; --glass: #51657f }
.hour-2 { --sky-high: #5fb0e5; --sky-low: #d6eefa; --sun: #fffbe0; --cloud-opacity: 0.95; --town: #a3bfd4; --far-window: #c8dcea; --pavement: #a7a7a6; --glass: #4a6683 }
.hour-3 { --sky-high: #8d7fc0; --sky-low: #ffbf8a; --sun: #ffdf9e; --cloud-opacity: 0.4; --town: #96749a; --far-window: #c9989f; --pavement: #86737c; --glass: #524a6e }
.hour-0 { --sky-high: #33427a; --sky-low: #8080b5; --sun: #f6f1d8; --cloud-opacity: 0.14; --town: #3b4270; --far-window: #9a8c72; --pavement: #55566e; --glass: #343c5e }

/* Every light in the house comes on for a win. */
.stage.festive { --glass: #f7c964 }

/* Wide (style.css lists the layouts) */
@media (min-width: 52.01rem) {
  .stage { padding: 0.5rem 2rem 0 }
}

/* Short: the picture stays in view while the page scrolls beside it. */
@media (max-height: 32rem) and (orientation: landscape) {
  .stage { position: sticky; top: 0; height: 100dvh }
}
