<svg xmlns="http://www.w3.org/2000/svg" viewBox="0 0 32 32">
  <path d="M16 2C25 2 31 12 31 21S24 30 16 30 1 30 1 21 7 2 16 2Z" fill="#2f9e57"/>
  <g fill="none" stroke="#ffd166" stroke-width="2.6" stroke-linecap="round">
    <circle cx="9.5" cy="18" r="3.4"/>
    <path d="M13 18H26M20 18V22M24.5 18V23"/>
  </g>
</svg>
