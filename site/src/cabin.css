.glow { mix-blend-mode: overlay; }

@media (prefers-reduced-motion: no-preference) {
  .flame { animation: flicker 0.7s ease-in-out infinite alternate; }
}

@keyframes flicker {
  from { transform: scaleY(0.88) skewX(4deg); }
  to { transform: skewX(-4deg); }
}
