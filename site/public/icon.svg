<svg xmlns="http://www.w3.org/2000/svg" viewBox="0 0 64 64" stroke-linejoin="round">
  <path d="M8 38 20 56l6-6 6 13 7-13 5 5 12-17z" fill="#82625f"/>
  <path d="M32 14 17 6 2 14v20l15 8 15-8z" fill="#79bd5b"/>
  <path d="M32 14l15-8 15 8v20l-15 8-15-8z" fill="#b195e6"/>
  <path d="M32 13v22" stroke="#ffc93c" stroke-width="7" stroke-linecap="round"/>
</svg>
