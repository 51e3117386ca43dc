<svg xmlns="http://www.w3.org/2000/svg" viewBox="0 0 32 32">
  <path d="M5 17a11 12 0 0 0 22 0zM11 27h10v3H11z" fill="#31539c"/>
  <path d="M1 16Q16 2 31 16zM13 4h6v6h-6z" fill="#d9992e" transform="rotate(-7 16 16)"/>
</svg>
