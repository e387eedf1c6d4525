.bubble { animation: rise 0.2s ease-out; }
.bubble path { fill: var(--cream); }
text { fill: var(--ink); font-size: 19px; text-anchor: middle; }
.title { fill: var(--tone, var(--ink)); font-size: 31px; font-weight: 900; }
