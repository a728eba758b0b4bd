.map { position: absolute; inset: 0; width: 100%; height: 100%; user-select: none; }
path { fill: none; stroke-linecap: round; stroke-linejoin: round; transition: fill 0.6s, stroke 0.6s; }
text { fill: var(--ink); font-size: 13.5px; text-anchor: middle; }

.pipe { stroke: #2c81a8; stroke-width: 6; }
.current { stroke: #bdebff; stroke-width: 2.5; stroke-dasharray: 0.1 11.9; }
.house { fill: #7fa6c0; }
.dry .pipe { stroke: var(--line); }
.dry .house { fill: var(--raised); }
.dry text { fill: var(--quiet); }
.suspect .pipe { stroke: var(--leak); }
.suspect text { fill: var(--leak); font-weight: 700; }
.glow { stroke: var(--leak); stroke-width: 13; opacity: 0.25; }

.inlet rect { fill: var(--water); }
.inlet path { stroke: var(--night); stroke-width: 2; }
.inlet text { fill: var(--water); font-size: 12px; }

.marker { cursor: pointer; }
.marker circle { fill: var(--night); stroke: var(--water); stroke-width: 2; }
.marker text { font-size: 16px; font-weight: 700; }
.marker.shut circle { fill: var(--shut); stroke: var(--shut); }
.marker.shut text { fill: var(--night); }
.marker.reopened circle { stroke: var(--reopened); }
.marker.reopened text { fill: var(--reopened); }
.map .marker circle.reach { fill: transparent; stroke: none; }

@media (prefers-reduced-motion: no-preference) {
  /* The water comes to rest after half a minute, to spare the battery. */
  .current { animation: drift 1.5s linear 20; }
  .glow { animation: breathe 2s ease-in-out 16 alternate; }
}

@keyframes drift { to { stroke-dashoffset: -12; } }
@keyframes breathe { to { opacity: 0.08; } }
