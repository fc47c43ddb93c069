.app { display: grid; grid-template-columns: minmax(0, 1fr) clamp(21rem, 29vw, 32rem); height: 100dvh; }
