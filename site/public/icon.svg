<svg xmlns="http://www.w3.org/2000/svg" viewBox="-14 -13 26 26">
  <rect x="-14" y="-13" width="26" height="26" rx="5" fill="#1c4fb8"/>
  <path d="M0 1Q3 0 2-2Q-1-5-4-1Q-5 5 1 5Q7 4 6-3Q3-10-4-8Q-11-3-8 5Q-5 10 2 9" fill="none" stroke="#f6f0e2" stroke-width="2" stroke-linecap="round"/>
</svg>
