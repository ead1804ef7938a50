<!doctype html><meta charset="utf-8"><title>Examples that need correcting</title>
<style>
  body { font-family: sans-serif; margin: 2em; }
  h1, h2 { break-after: avoid; }
  svg { max-width: 100%; height: auto; margin: 0 1em 1em 0; border: 1px solid #d0cabb; }
  svg { vertical-align: top; break-inside: avoid; }
</style>
<h1>book.txt</h1><ul><li>Examples: 2</li><li>Need correcting: 1</li><li>One-way under the new rule: 0</li></ul>
<svg xmlns="http://www.w3.org/2000/svg" width="1237" height="334"
  viewBox="0 0 1237 334" font-family="sans-serif" font-size="13">
<rect width="1237" height="334" fill="#ffffff"/>
<text x='16' y='34' font-weight='bold'>Chapter 3, &quot;Creeping past the well &amp; the woodpile&quot;, the second picture (gap.txt, A1 and B2): printed &quot;both see&quot;, should be &quot;neither sees&quot;</text>
<g transform="translate(16 52)"><rect x="24" y="24" width="80" height="80" fill="#faf7f0"/>
<path d="M24 24V104M64 24V104M104 24V104M24 24H104M24 64H104M24 104H104" fill="none" stroke="#d0cabb"/>
<path d="M64 24h40v40h-40zM24 64h40v40h-40z" fill="#9aa0a8"/>
<g text-anchor='middle' font-size='11' fill='#666666'><text x='44' y='18'>A</text><text x='84' y='18'>B</text><text x='12' y='48'>1</text><text x='12' y='88'>2</text></g>
<path d='M29 29h30v30h-30zM69 69h30v30h-30z' fill='none' stroke='#e9b949' stroke-width='2'/>
<circle cx="84" cy="84" r="10" fill="#ffffff" stroke="#1d4f91" stroke-width="3"/>
<path d="M44 44l20 20" stroke="#b3261e" stroke-width="1.2" stroke-dasharray="4 3"/>
<path d="M64.0 64.0m-4 -4l8 8m0 -8l-8 8" stroke="#b3261e" stroke-width="2"/><path d="M44 44l60 20" stroke="#b3261e" stroke-width="1.2" stroke-dasharray="4 3"/>
<path d="M64.0 50.7m-4 -4l8 8m0 -8l-8 8" stroke="#b3261e" stroke-width="2"/><path d="M44 44l20 60" stroke="#b3261e" stroke-width="1.2" stroke-dasharray="4 3"/>
<path d="M50.7 64.0m-4 -4l8 8m0 -8l-8 8" stroke="#b3261e" stroke-width="2"/><path d="M44 44l60 60" stroke="#b3261e" stroke-width="1.2" stroke-dasharray="4 3"/>
<path d="M64.0 64.0m-4 -4l8 8m0 -8l-8 8" stroke="#b3261e" stroke-width="2"/>
<circle cx="44" cy="44" r="8" fill="#1d4f91"/>
<text x='24' y='126' font-weight='bold'>From A1, B2 is hidden.</text><text x='24' y='144'>top left: blocked where B1 and A2 touch</text><text x='24' y='162'>top right: blocked by B1</text><text x='24' y='180'>bottom left: blocked by A2</text><text x='24' y='198'>bottom right: blocked where B1 and A2 touch</text><text x='24' y='216'>old rule: sees, slipping between B1 and A2 (wrong)</text></g>
<g transform="translate(432 52)"><rect x="24" y="24" width="80" height="80" fill="#faf7f0"/>
<path d="M24 24V104M64 24V104M104 24V104M24 24H104M24 64H104M24 104H104" fill="none" stroke="#d0cabb"/>
<path d="M64 24h40v40h-40zM24 64h40v40h-40z" fill="#9aa0a8"/>
<g text-anchor='middle' font-size='11' fill='#666666'><text x='44' y='18'>A</text><text x='84' y='18'>B</text><text x='12' y='48'>1</text><text x='12' y='88'>2</text></g>
<path d='M69 69h30v30h-30zM29 29h30v30h-30z' fill='none' stroke='#e9b949' stroke-width='2'/>
<circle cx="44" cy="44" r="10" fill="#ffffff" stroke="#1d4f91" stroke-width="3"/>
<path d="M84 84l-60 -60" stroke="#b3261e" stroke-width="1.2" stroke-dasharray="4 3"/>
<path d="M64.0 64.0m-4 -4l8 8m0 -8l-8 8" stroke="#b3261e" stroke-width="2"/><path d="M84 84l-20 -60" stroke="#b3261e" stroke-width="1.2" stroke-dasharray="4 3"/>
<path d="M77.3 64.0m-4 -4l8 8m0 -8l-8 8" stroke="#b3261e" stroke-width="2"/><path d="M84 84l-60 -20" stroke="#b3261e" stroke-width="1.2" stroke-dasharray="4 3"/>
<path d="M64.0 77.3m-4 -4l8 8m0 -8l-8 8" stroke="#b3261e" stroke-width="2"/><path d="M84 84l-20 -20" stroke="#b3261e" stroke-width="1.2" stroke-dasharray="4 3"/>
<path d="M64.0 64.0m-4 -4l8 8m0 -8l-8 8" stroke="#b3261e" stroke-width="2"/>
<circle cx="84" cy="84" r="8" fill="#1d4f91"/>
<text x='24' y='126' font-weight='bold'>From B2, A1 is hidden.</text><text x='24' y='144'>top left: blocked where A2 and B1 touch</text><text x='24' y='162'>top right: blocked by B1</text><text x='24' y='180'>bottom left: blocked by A2</text><text x='24' y='198'>bottom right: blocked where A2 and B1 touch</text><text x='24' y='216'>old rule: sees, slipping between A2 and B1 (wrong)</text></g>
<g transform="translate(16 298)" font-size="11" fill="#666666">
<text>The dot is looking at the ring. The old rule stepped on the outlined squares.</text>
<text y="18">Solid lines are clear, and dashed ones are blocked at the cross.</text>
</g>
</svg>