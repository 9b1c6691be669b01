<svg xmlns="http://www.w3.org/2000/svg" viewBox="0 0 32 32" fill="none" stroke-linecap="round">
  <rect width="32" height="32" rx="6" fill="#24406e"/>
  <path d="M4 12C14 0 26 10 16 16S14 32 28 22" stroke="#e5483e" stroke-width="2.5"/>
  <path d="M6 26 26 6" stroke="#ffd666" stroke-width="2.5"/>
</svg>
