<svg xmlns="http://www.w3.org/2000/svg" viewBox="0 0 32 32">
  <rect width="32" height="32" rx="7" fill="#1f2a63"/>
  <path d="M5 9h22v4a3 3 0 0 0 0 6v4H5v-4a3 3 0 0 0 0-6z" fill="#f0c674"/>
  <path d="M19 10v12" stroke="#1f2a63" stroke-width="1.5" stroke-dasharray="2 2"/>
</svg>
