<svg xmlns="http://www.w3.org/2000/svg" viewBox="-19 -32 42 42">
  <path d="M-15 -3 Q-19 -14 -14 -24 H-1 Q1 -17 8 -17 C22 -17 23 -3 17 -3 Z" fill="#f5202a"/>
  <path d="M-14 -2 h7 M3 -2 h14" stroke="#9aa3ad" stroke-width="4" stroke-linecap="round"/>
</svg>
