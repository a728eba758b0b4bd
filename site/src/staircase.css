svg { display: block; width: 100%; }
text { fill: var(--quiet); font-size: 13px; text-anchor: middle; }
.flow { fill: #24506a; }
.drop { fill: var(--water); }
.drop.worst { fill: var(--leak); }
.rise { fill: var(--doubt); }
