.help { width: min(42rem, calc(100vw - 1.5rem)); max-width: none }
header { display: flex; align-items: center; justify-content: space-between }
h2 { margin: 0; font-size: 1.4rem }
h3 { margin: 0 0 0.4rem; font-size: 1rem }
ol { display: grid; gap: 0.45rem; padding-left: 1.3rem }
li { margin: 0 }
.help :global(.shortcuts) { display: block; columns: 2; column-gap: 2.5rem }

/* A phone has no keys, but a narrow window may just be zoomed in. */
@media (hover: none) and (max-width: 40rem) {
  .keys { display: none }
}
