.app { display: grid; grid-template: auto minmax(0, 1fr) / minmax(0, 1fr) clamp(21rem, 29vw, 32rem); height: 100dvh; }

/* On a narrow screen the page scrolls as a whole, and the scenes follow the board. */
@media (max-width: 62rem), print {
  .app { grid-template: none / minmax(0, 1fr); height: auto; }
}
