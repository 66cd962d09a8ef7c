@media (prefers-reduced-motion: no-preference) {
  .open-eye { animation: blink 5s infinite; }
}

@keyframes blink {
  94%, 100% { transform: none; }
  97% { transform: scaleY(0.1); }
}
