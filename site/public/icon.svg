<svg xmlns="http://www.w3.org/2000/svg" viewBox="0 0 32 32" stroke-linejoin="round" stroke-linecap="round">
  <path d="M5 29V14L16 3l11 11v15z" fill="#8f4f24" stroke="#e0a561" stroke-width="3"/>
  <path d="M5 29l22-15" stroke="#fff" stroke-width="4"/>
</svg>
