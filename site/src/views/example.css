/* The point of the picture is at its far end, so on a phone it shrinks and doesn't scroll. */
@media (width < 35rem) {
  .stack :global(.timeline) { zoom: 0.69 }
}
