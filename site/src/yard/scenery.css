/* --dusk is how much of the sky's color falls on the land. */
.drift-0 { --drift: 0; --sky: #a5dcee; --dusk: 0%; }
.drift-1 { --drift: 1; --sky: #cbe6d2; --dusk: 8%; }
.drift-2 { --drift: 2; --sky: #ffd596; --dusk: 16%; }
.drift-3 { --drift: 3; --sky: #f59d94; --dusk: 26%; }
.drift-4 { --drift: 4; --sky: #8f6cbc; --dusk: 36%; }
.drift-5 { --drift: 5; --sky: #433a86; --dusk: 46%; }

.scenery * { transition: fill 2s, stroke 2s, opacity 2s, translate 3s, rotate 3s; }

.sky { fill: var(--sky); }
.sun { fill: #fff0a8; translate: 0 calc(var(--drift) * 22px); }
.stars { opacity: calc((var(--drift) - 3) / 2); }
.clouds { opacity: calc(0.9 - var(--drift) * 0.15); animation: breeze 18s ease-in-out infinite alternate; }
.far-hill { fill: color-mix(in srgb, #a9d18c, var(--sky) var(--dusk)); }
.near-hill { fill: color-mix(in srgb, #7fb96c, var(--sky) var(--dusk)); }
.mud { fill: color-mix(in srgb, #dcb77f, var(--sky) var(--dusk)); }
.fence { stroke: color-mix(in srgb, #fff3dc, var(--sky) var(--dusk)); stroke-linecap: round; }
.puddle { fill: var(--sky); stroke: #0002; stroke-width: 3; }
.ruts { stroke: #0002; stroke-width: 3; stroke-linecap: round; }

/* Each of these starts to float once the drift is past its --weight. */
.hen { --weight: 1; --rise: -24px; --tilt: -40deg; }
.tractor { --weight: 2; --rise: -24px; --tilt: -6deg; }
.barn { --weight: 3; --rise: -24px; --tilt: 6deg; }

.hen, .tractor, .barn {
  --afloat: max(0, var(--drift) - var(--weight));
  translate: 0 calc(var(--afloat) * var(--rise));
  rotate: calc(var(--afloat) * var(--tilt));
}

.hen, .tractor, .barn, .smoke, .pecking { transform-box: fill-box; transform-origin: center; }

.engine, .racket { animation: shudder 0.18s infinite alternate; }
.racket { fill: var(--ink); stroke: none; font-size: 17px; font-weight: 900; opacity: 0.6; }
.smoke { fill: #756b80; stroke: none; opacity: 0; animation: puff 1.8s ease-out infinite; }
.second { animation-delay: 0.9s; }
.pecking { animation: peck 3.4s infinite; }

/* In practice the hen comes down to earth, grows, and pecks only the reply. */
.bird { scale: 0.85; transition: scale 0.6s, translate 0.6s; }
.hen.teaching { --afloat: 0; transition-duration: 0.6s; }
.teaching .bird { scale: 1.35; translate: -8px 14px; }
.teaching .pecking { animation: none; transition: none; }

@keyframes breeze {
  to { translate: 40px 0; }
}

@keyframes shudder {
  to { translate: 0 -2px; }
}

@keyframes puff {
  from { opacity: 0.6; }
  to { translate: 16px -52px; scale: 2.4; }
}

@keyframes peck {
  0%, 70%, 85%, 100% { rotate: 0deg; }
  78%, 92% { rotate: 45deg; }
}
