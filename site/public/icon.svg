<svg xmlns="http://www.w3.org/2000/svg" viewBox="-60 -76 120 120">
  <path d="M-45-10Q-53-48-40-70Q-16-58-7-34zM45-10Q53-48 40-70Q16-58 7-34z" fill="#626b80"/>
  <path d="M0-40C-24-40-42-28-45-8L-58 12Q-30 38 0 38T58 12L45-8C42-28 24-40 0-40z" fill="#8e96a6"/>
  <path d="M-58 12Q0-10 58 12Q30 40 0 40T-58 12z" fill="#f6efe2"/>
  <path d="M-21-10v1M21-10v1M-2 14h4" stroke="#2b2833" stroke-width="15" stroke-linecap="round"/>
</svg>
