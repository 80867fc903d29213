<svg xmlns="http://www.w3.org/2000/svg" viewBox="-16 -14 32 32">
  <g transform="rotate(25)">
    <path d="M0 -13 11 -2 0 18 -11 -2Z" fill="#ffd23f"/>
    <path d="M0 -13 11 -2H-11L0 18Z" fill="#e5383b"/>
  </g>
</svg>
