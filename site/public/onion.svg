<svg xmlns="http://www.w3.org/2000/svg" viewBox="0 0 64 64">
  <path d="M28 16 24 3l8 6 8-6-4 13c4 8 21 10 21 26 0 13-12 19-25 19S7 55 7 42c0-16 17-18 21-26z" fill="#d98a45" stroke="#7d3f17" stroke-width="3" stroke-linejoin="round"/>
  <path d="M29 21C17 34 17 50 26 60M35 21c12 13 12 29 3 39" fill="none" stroke="#7d3f17" stroke-width="2" opacity=".5"/>
</svg>
