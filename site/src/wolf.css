text {
  fill: #fffaf0;
  font-family: var(--font-heading);
  font-style: italic;
  font-weight: 700;
  paint-order: stroke;
  stroke: #4a3226;
  stroke-linejoin: round;
  stroke-width: 4px;
}
.cry { font-size: 32px; }

@media (prefers-reduced-motion: no-preference) {
  .tail { animation: wag 0.5s ease-in-out infinite alternate; }
  .waiting .tail, .eating .tail { animation-duration: 0.18s; }
  .napping .tail, .sleeping .tail { animation: none; }
  .playing .head, .waiting .head { animation: tilt 6s ease-in-out infinite; }
  .eating .head, .walking .head { animation: bob 0.25s ease-in-out infinite alternate; }
  .howling .head, .cry { animation: swell 1.4s ease-in-out infinite alternate; }
  .walking .leg { animation: stride 0.28s ease-in-out infinite alternate; }
  .walking .leg.leading { animation-direction: alternate-reverse; }
  .flank { animation: breathe 2s ease-in-out infinite alternate; }
  .snore { animation: snore 3s ease-in-out infinite; }
  .heart { animation: float 1.5s ease-out forwards; }
}

@keyframes wag { from { rotate: -14deg; } to { rotate: 10deg; } }
@keyframes tilt { 15%, 35% { rotate: -9deg; } 60%, 80% { rotate: 7deg; } }
@keyframes bob { to { translate: 0 4px; } }
@keyframes swell { to { rotate: 5deg; scale: 1.05; } }
@keyframes stride { from { rotate: -26deg; } to { rotate: 26deg; } }
@keyframes breathe { to { scale: 1.01 1.06; } }
@keyframes snore { 50% { opacity: 0.2; translate: 2px -5px; } }
@keyframes float { 70% { opacity: 1; } to { opacity: 0; translate: 0 -30px; scale: 1.4; } }
