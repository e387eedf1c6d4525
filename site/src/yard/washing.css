.towel { animation: flap 2.6s ease-in-out infinite alternate; }
.cloth { fill: #ffffff70; stroke: #2d243850; stroke-width: 2; transition: fill 0.6s; }
.reached .cloth { fill: var(--cream); stroke: var(--ink); }
.current .cloth { fill: #ffe48f; stroke-width: 3; }

text { fill: #2d243870; stroke: none; font-size: 24px; font-weight: 900; text-anchor: middle; }
.reached text { fill: var(--ink); font-size: 28px; font-weight: 400; }

@keyframes flap {
  from { transform: skewX(-3deg); }
  to { transform: skewX(3deg); }
}
