<svg xmlns="http://www.w3.org/2000/svg" viewBox="0 0 32 32">
  <path fill="#ffd21f" d="M0 0h32v32H0z"/>
  <path stroke="#16140f" stroke-width="2.6" stroke-linecap="round" d="M8 6v20M13.3 6v20M18.7 6v20M24 6v20M4 22l24-12"/>
</svg>
