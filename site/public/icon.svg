<svg xmlns="http://www.w3.org/2000/svg" viewBox="0 0 32 32">
  <rect width="32" height="32" rx="6" fill="#17453b"/>
  <path d="M4 5h6v18H4zM12 9h8v18h-8zM22 6h6v18h-6z" fill="#fff6df"/>
  <path d="M6 13l11 1.5-.5 5L5.5 18z" fill="#f2c14e"/>
</svg>
