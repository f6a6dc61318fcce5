<svg xmlns="http://www.w3.org/2000/svg" viewBox="0 0 32 32">
  <rect width="32" height="32" rx="7" fill="#070d18"/>
  <path d="M3 16Q16 1 29 16Q16 31 3 16Z" fill="#ffc53d"/>
  <circle cx="16" cy="16" r="6.5" fill="#fff" stroke="#070d18" stroke-width="1.5"/>
  <path d="M16 12.5 19.3 14.9 18 18.8H14L12.7 14.9Z" fill="#070d18"/>
</svg>
