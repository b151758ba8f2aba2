<svg xmlns="http://www.w3.org/2000/svg" viewBox="0 0 32 32" stroke-width="3" stroke-linecap="round">
  <rect width="32" height="32" rx="6" fill="#fffefb"/>
  <path d="M5 6l12 4M14 6l7 8M21 6l-7 8" stroke="#cf2440"/>
  <path d="M5 18l22 8" stroke="#b45a00"/>
  <path d="M5 3v26M27 3v26" stroke="#3b3f49"/>
</svg>
