<svg xmlns="http://www.w3.org/2000/svg" width="477" height="352"
  viewBox="0 0 477 352" font-family="sans-serif" font-size="13">
<rect width="477" height="352" fill="#ffffff"/>
<text x='16' y='34' font-weight='bold'>A1 looking at C2: needs correcting</text><text x='16' y='52'>One-way under the old rule: C2 sees A1, but isn&#39;t seen back.</text>
<g transform="translate(16 70)"><rect x="24" y="24" width="160" height="80" fill="#faf7f0"/>
<path d="M24 24V104M64 24V104M104 24V104M144 24V104M184 24V104M24 24H184M24 64H184M24 104H184" fill="none" stroke="#d0cabb"/>
<path d="M64 24h40v40h-40z" fill="#9aa0a8"/>
<g text-anchor='middle' font-size='11' fill='#666666'><text x='44' y='18'>A</text><text x='84' y='18'>B</text><text x='124' y='18'>C</text><text x='164' y='18'>D</text><text x='12' y='48'>1</text><text x='12' y='88'>2</text></g>
<path d='M29 29h30v30h-30zM69 29h30v30h-30zM109 69h30v30h-30z' fill='none' stroke='#e9b949' stroke-width='2'/>
<circle cx="124" cy="84" r="10" fill="#ffffff" stroke="#1d4f91" stroke-width="3"/>
<path d="M44 44l60 20" stroke="#b3261e" stroke-width="1.2" stroke-dasharray="4 3"/>
<path d="M64.0 50.7m-4 -4l8 8m0 -8l-8 8" stroke="#b3261e" stroke-width="2"/><path d="M44 44l100 20" stroke="#b3261e" stroke-width="1.2" stroke-dasharray="4 3"/>
<path d="M64.0 48.0m-4 -4l8 8m0 -8l-8 8" stroke="#b3261e" stroke-width="2"/><path d='M44 44l60 60' stroke='#13795b' stroke-width='2'/><path d="M44 44l100 60" stroke="#b3261e" stroke-width="1.2" stroke-dasharray="4 3"/>
<path d="M64.0 56.0m-4 -4l8 8m0 -8l-8 8" stroke="#b3261e" stroke-width="2"/>
<circle cx="44" cy="44" r="8" fill="#1d4f91"/>
<text x='24' y='126' font-weight='bold'>From A1, C2 is partly hidden.</text><text x='24' y='144'>top left: blocked by B1</text><text x='24' y='162'>top right: blocked by B1</text><text x='24' y='180'>bottom left: clear</text><text x='24' y='198'>bottom right: blocked by B1</text><text x='24' y='216'>old rule: can&#39;t see, stepping on B1 (wrong)</text></g>
<g transform="translate(16 316)" font-size="11" fill="#666666">
<text>The dot is looking at the ring. The old rule stepped on the outlined squares.</text>
<text y="18">Solid lines are clear, and dashed ones are blocked at the cross.</text>
</g>
</svg>