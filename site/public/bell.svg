<svg xmlns="http://www.w3.org/2000/svg" viewBox="0 0 32 32" fill="#b23a2a">
  <path d="M16 2C9 2 8 9 8 14S5 21 3 25H29C27 21 24 19 24 14S23 2 16 2ZM12 27A4 4 0 0 0 20 27Z"/>
</svg>
