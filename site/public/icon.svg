<svg xmlns="http://www.w3.org/2000/svg" viewBox="0 0 32 32" fill="none" stroke-width="4" stroke-linecap="round">
  <path d="M3 29V16a13 13 0 0 1 26 0v13" stroke="#e4502e"/>
  <path d="M9.5 29V16a6.5 6.5 0 0 1 13 0v13" stroke="#f5a623"/>
  <path d="M16 29V16" stroke="#2a9d8f"/>
</svg>
