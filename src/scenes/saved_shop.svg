<svg xmlns="http://www.w3.org/2000/svg" viewBox="0 0 1252 840" font-family="monospace" font-size="13">
<rect width="1252" height="840" fill="white"/>
<text x="24" y="36" font-size="22" font-weight="bold">Plate 1: Ti64 (open, so it may still change)</text>
<text x="24" y="60">2 parts, tallest 10 mm, runs 2h31m, due 2027-03-12</text>
<text x="24" y="80">20 by 10 cells of 1 mm, counted from the top left. Turns are clockwise.</text>
<g transform="translate(24 96)">
<g transform="scale(36)">
<rect width="20" height="10" fill="#eeeeee" stroke="black" stroke-width="0.027777777777777776"/>
<path fill="#f2b066" d="M0 0H2V2H0z"><title>strut</title></path>
<path fill="#9cc3e6" d="M5 0H8V3H5z"><title>ring</title></path>
<path fill="none" stroke="#333333" stroke-width="0.022222222222222223" d="M0 0L0 2M2 0L2 2M0 0L2 0M0 2L2 2M5 0L5 3M8 0L8 3M5 0L8 0M5 3L8 3"/>
</g>
<g text-anchor="middle">
<text x="36.0" y="40.3" font-size="13.0">1</text>
<text x="234.0" y="58.3" font-size="13.0">2</text>
</g>
</g>
<rect x="768" y="96" width="12" height="12" fill="#f2b066"/>
<text x="788" y="107">1. strut: 10 mm, due 2027-03-15, at 0,0, turn 0, pinned</text>
<rect x="768" y="116" width="12" height="12" fill="#9cc3e6"/>
<text x="788" y="127">2. ring: 10 mm, due 2027-03-12, at 5,0, turn 0</text>
</svg>
