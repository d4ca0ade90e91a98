@import "stet/look";

@palette { color: #d8ae5a; gray: warm }

:root {
  --font-heading: "Bodoni 72", Didot, Georgia, "Liberation Serif", serif;
  --font-sans: "Avenir Next", Avenir, "Segoe UI", system-ui, sans-serif;

  --ink: #0e1a1a;
  --lacquer: #152827;
  --seam: #2d4743;
  --brass: #d8ae5a;
  --cream: #f5ead0;
  --faded: #a9b8ad;
  --good: #7fd6a0;
  --bad: #ff8f7a;
}

/* Each shift has its own sky. */
.breakfast { --sky-high: #8db8d6; --sky-low: #fbd9a8; --city: #8792a8; --city-window: #b4bccb }
.checkout { --sky-high: #5aa3d8; --sky-low: #cde8f2; --city: #7e9ab3; --city-window: #b5cbdb }
.tea { --sky-high: #7fa5c4; --sky-low: #f6c477; --city: #94808a; --city-window: #d8b898 }
.gala { --sky-high: #2c2a5c; --sky-low: #d9706a; --city: #2a2440; --city-window: #d9a95c }
.midnight { --sky-high: #070b1e; --sky-low: #22305c; --city: #0c1226; --city-window: #4a4a46 }

.hotel { min-height: 100dvh; background: var(--ink); color: var(--cream) }

@keyframes stride {
  from { rotate: -16deg }
  to { rotate: 16deg }
}
dialog { border-color: var(--brass); background: var(--lacquer) }
