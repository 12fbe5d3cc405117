<svg xmlns="http://www.w3.org/2000/svg" viewBox="-60 -60 120 120">
  <path d="M-44 48V-12C-58-22-52-50-26-50H26C52-50 58-22 44-12V48Z" fill="#f0c581" stroke="#a85f22" stroke-width="10" stroke-linejoin="round"/>
  <rect x="-22" y="-20" width="44" height="40" rx="9" fill="#ffe14d" transform="rotate(-12)"/>
</svg>
