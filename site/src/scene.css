.scene { display: block; width: 100%; height: auto; user-select: none; }
.shade { mix-blend-mode: multiply; }
.spot { cursor: pointer; }

.bowl { translate: 548px 412px; }
.leash { translate: 548px 222px; }
.lamb { translate: 52px 414px; }
.fetched { translate: 628px 378px; }
.leash.fetched { translate: 656px 368px; rotate: -84deg; }

@media (prefers-reduced-motion: no-preference) {
  .spot, .bowl, .leash, .lamb { transition: translate 0.35s ease-in-out, rotate 0.35s; }
  .roaming { animation: roam 12s linear -3s infinite; }
  .bouncing { animation: bounce 0.45s ease-out infinite alternate; }
}

@keyframes roam {
  0% { transform: translateX(-180px) scaleX(1); }
  49% { transform: translateX(180px) scaleX(1); }
  50% { transform: translateX(180px) scaleX(-1); }
  99% { transform: translateX(-180px) scaleX(-1); }
  100% { transform: translateX(-180px) scaleX(1); }
}
@keyframes bounce { to { translate: 0 -46px; } }
