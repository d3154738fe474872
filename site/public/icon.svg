<svg xmlns="http://www.w3.org/2000/svg" viewBox="0 0 40 40">
  <path d="M20 3 37 15v21H3V15Z" fill="#3a322b" stroke="#3a322b" stroke-width="4" stroke-linejoin="round"/>
  <g stroke-width="4.5" stroke-linecap="round">
    <path d="M9 17h15" stroke="#ef8a68"/>
    <path d="M16 24h15" stroke="#56b3a7"/>
    <path d="M9 31h10" stroke="#ecba4b"/>
  </g>
</svg>
