.friend-you { --boots: var(--yellow); --skin: #f0b990; --shirt: #fff3dc; --dungarees: #4677b8; }
.friend-mabel { --boots: var(--red); --skin: #dba273; --shirt: #f7b9c4; --dungarees: #2f8079; }

.boot { fill: var(--boots); }
.skin { fill: var(--skin); }
.shirt { fill: var(--shirt); }
.dungarees { fill: var(--dungarees); }
.hair { fill: #ece7f0; }
.lens { fill: #fff9; stroke-width: 1.5; }
.sole { fill: var(--ink); }
.cheek { fill: #e2503c50; stroke: none; }
.shadow { fill: #0002; stroke: none; }
.shine { stroke: #fffb; stroke-width: 4; }
.smack { stroke-width: 4; }

.arm { --cloth: var(--shirt); --girth: 12px; }
.leg { --cloth: var(--dungarees); --girth: 20px; }
.limb { fill: none; stroke: var(--cloth); stroke-width: var(--girth); }
.limb-outline { fill: none; stroke-width: calc(var(--girth) + 6px); }
