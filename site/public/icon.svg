<svg xmlns="http://www.w3.org/2000/svg" viewBox="0 0 32 32">
  <rect width="32" height="32" rx="7" fill="#143d2f"/>
  <path fill="#f3efe2" d="M6 15l9-8 9 8z"/>
  <path fill="#f0a04b" d="M4 19h18q4 0 7-2-2 8-9 8H6z"/>
</svg>
