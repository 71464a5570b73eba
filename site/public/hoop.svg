<svg xmlns="http://www.w3.org/2000/svg" viewBox="0 0 48 48" fill="none" stroke-linecap="round">
  <circle cx="22" cy="24" r="17" stroke="#cf4a34" stroke-width="7"/>
  <path d="M28 44L44 8" stroke="#b5803f" stroke-width="5"/>
</svg>
