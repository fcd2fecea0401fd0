<svg xmlns="http://www.w3.org/2000/svg" viewBox="0 0 32 32">
  <g fill="#b99cff" stroke="#e6d9ff">
    <circle cx="16" cy="9" r="7.5"/>
    <circle cx="8.5" cy="22" r="7.5"/>
    <circle cx="23.5" cy="22" r="7.5" fill="#6b2fc4"/>
  </g>
</svg>
