<svg xmlns="http://www.w3.org/2000/svg" viewBox="0 0 32 32" stroke="#10303a" stroke-width="2">
  <rect x="3" y="1" width="26" height="30" rx="5" fill="#ffc93c"/>
  <path d="M3 8h26"/>
  <circle cx="16" cy="19" r="7" fill="#5cc4f5"/>
</svg>
