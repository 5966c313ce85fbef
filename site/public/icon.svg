<svg xmlns="http://www.w3.org/2000/svg" viewBox="0 0 32 32">
  <rect width="32" height="32" rx="7" fill="#173f56"/>
  <path d="M4 8q3 8 12 8t12-8q-5 4-12 4T4 8" fill="#f2b84b"/>
  <path d="M9 20h14M6 24h7m5 0h8M5 28h3m16 0h3" stroke="#f2b84b" stroke-opacity=".6" stroke-width="2" stroke-linecap="round"/>
</svg>
