<svg xmlns="http://www.w3.org/2000/svg" viewBox="0 0 32 32" fill="none">
  <path d="M27 31C27 16 21 16 21 1" stroke="#4690aa" stroke-width="4"/>
  <path d="M7 31C7 16 12 16 12 1" stroke="#e0443e" stroke-width="10"/>
</svg>
