.scrap { display: block; width: 100%; }
.ink { fill: var(--ink); }
.streak { fill: var(--paper); opacity: 0.3; }
.smear { fill: var(--ink); opacity: 0.3; }
.desk.lit { fill: #c4ffd4; }
.desk.dark { fill: #57516b; }
.eyes { fill: none; stroke: var(--ink); stroke-width: 0.8; stroke-linecap: round; }
.viewer { stroke: var(--blush); stroke-width: 0.9; stroke-linejoin: round; }
