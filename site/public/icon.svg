<svg xmlns="http://www.w3.org/2000/svg" viewBox="0 0 32 32">
  <rect width="32" height="32" rx="7" fill="#7d1226"/>
  <path d="M9 10h14l-7 8z" fill="#f9de59"/>
  <path d="M16 18 6 6h20L16 18v8m-5 0h10" fill="none" stroke="#fbf1dc" stroke-width="2" stroke-linejoin="round" stroke-linecap="round"/>
</svg>
