<svg xmlns="http://www.w3.org/2000/svg" viewBox="-16 -16 32 32" stroke-width="2" stroke-linecap="round">
  <circle r="15" fill="#07051a" stroke="#ff5a7e"/>
  <path d="M-8-8Q0-5 8-8 5 0 8 8 0 5-8 8-5 0-8-8Z" fill="#1c0f43" stroke="#3dffb5"/>
  <path d="M-5 11 5-11" stroke="#fff"/>
</svg>
