/* The face is a night sky, whichever way the page is lit. */
.dial { display: block; width: 100%; max-width: 25rem; margin: 0.75rem auto 0; }

path, .ring { fill: none; }
text { dominant-baseline: central; fill: #b9bcd9; font-size: 12px; text-anchor: middle; }

.face { fill: #151936; }
.ring { opacity: 0.09; stroke: var(--bright-care); stroke-width: 24; }
.ring-name { fill: var(--bright-care); font-size: 11px; letter-spacing: 0.06em; opacity: 0.8; }
.tick { stroke: #5b608c; stroke-linecap: round; stroke-width: 2; }

.habit { stroke: var(--bright-care); }
.hunch { opacity: 0.55; stroke: var(--bright-care); stroke-dasharray: 1.5 3; stroke-width: 14; }
.dot { fill: white; stroke: #151936; stroke-width: 0.7; }

.nap { stroke: #8188bd; stroke-dasharray: 0 7; stroke-linecap: round; stroke-width: 2.5; }
.snore { font-style: italic; }
.howl { fill: #ffe08a; font-size: 18px; }

.hand { stroke: #ffe08a; stroke-linecap: round; stroke-width: 3; }
.hand.faint { opacity: 0.25; }
.time { fill: #fff8e6; font-family: var(--font-heading); font-size: 24px; font-weight: 700; }
