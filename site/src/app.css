.app { display: grid; grid-template: auto minmax(0, 1fr) / minmax(0, 1fr) clamp(21rem, 29vw, 32rem); height: 100dvh; }
