<svg xmlns="http://www.w3.org/2000/svg" viewBox="0 0 32 32">
  <rect width="32" height="32" rx="7" fill="#e6edfa"/>
  <path d="M16 27V5M16 19L8 9M16 19L24 9" fill="none" stroke="#34467e" stroke-width="3.2" stroke-linecap="round"/>
</svg>
