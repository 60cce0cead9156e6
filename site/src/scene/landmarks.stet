// Each landmark is drawn standing on the origin, in the colors of the family round it.

pub view Tower() {
  <ellipse class="shadow" cx="2" cy="8" rx="13" ry="5"/>
  <path class="stone" d="M-8 7 L-6.5 -14 H6.5 L8 7 Q0 12 -8 7 Z"/>
  <path class="shade" d="M2.5 -14 H6.5 L8 7 Q6 8.5 3 9.2 Z"/>
  <path class="door" d="M-2.5 9.4 V4 a2.5 2.5 0 0 1 5 0 V9.4 Z"/>
  <path class="window" d="M-1.5 -4 v-3.5 a1.5 1.5 0 0 1 3 0 v3.5 Z"/>
}

// A tower's roof is drawn apart from it, so that dancers can pass behind.
pub view Roof() {
  <path class="pole" d="M0 -28 V-37"/>
  <path class="pennant" d="M0 -37 l10 2.5 l-10 2.5 Z"/>
  <path class="roof" d="M-10 -13 Q-3 -20 0 -30 Q3 -20 10 -13 Q0 -9 -10 -13 Z"/>
}

pub view Orchard() {
  <ellipse class="shadow" cx="1" cy="8" rx="14" ry="5"/>
  <Tree x={0.0} y={-1.0}/>
  <Tree x={-8.0} y={8.0}/>
  <Tree x={8.0} y={9.0}/>
}

view Tree(x: F64, y: F64) {
  <g transform="translate({x} {y})">
    <path class="trunk" d="M0 0 V-6"/>
    <circle class="leaves" cy="-10" r="7"/>
    <path class="fruit" d="M-3 -11 h0 M2.5 -13 h0 M2 -7.5 h0"/>
  </g>
}
