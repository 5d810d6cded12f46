<svg xmlns="http://www.w3.org/2000/svg" viewBox="0 0 32 32">
  <rect width="32" height="32" rx="7" fill="#20122e"/>
  <path d="M4 19h8v8H4z" fill="#f6c561"/>
  <path d="M12 13h8v14h-8z" fill="#8f6aa8"/>
  <path d="M20 6h8v21h-8z" fill="#ff8fb1"/>
</svg>
