<svg xmlns="http://www.w3.org/2000/svg" viewBox="-24 -6 66 66" fill="#ffcf3f" stroke="#2d2438" stroke-width="4" stroke-linejoin="round">
  <path d="M-14 0H14L12 33Q33 35 33 56H-13Z"/>
  <rect x="-16" y="-3" width="32" height="10" rx="3"/>
</svg>
