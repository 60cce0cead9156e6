.shadow { fill: #23303a; opacity: 0.2; }
.stone { fill: #fff8ea; stroke: #6b5a58; stroke-width: 0.9; }
.shade { fill: #6b5a58; opacity: 0.2; }
.door, .window { fill: #5d4138; }
.roof { fill: var(--banner); stroke: #3d2f45; stroke-width: 0.8; stroke-linejoin: round; }
.pole { stroke: #3d2f45; stroke-width: 0.9; }
.pennant { fill: #ffd45e; stroke: #8a6414; stroke-width: 0.5; }
.trunk { stroke: #5d4138; stroke-width: 2.2; stroke-linecap: round; }
.leaves { fill: var(--leaves); stroke: #24323a99; stroke-width: 0.9; }
.fruit { stroke: var(--fruit); stroke-width: 3; stroke-linecap: round; }
