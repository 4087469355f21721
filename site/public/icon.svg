<svg xmlns="http://www.w3.org/2000/svg" viewBox="0 0 32 32">
  <rect width="32" height="32" rx="7" fill="#17122b"/>
  <path d="M16 13v16" stroke="#f4c35a" stroke-width="2"/>
  <g transform="rotate(-16 16 12)">
    <ellipse cx="16" cy="12" rx="13" ry="5.5" fill="#fbf1dc"/>
    <ellipse cx="16" cy="12" rx="8.5" ry="3" fill="none" stroke="#3f74d8" stroke-width="1.5"/>
  </g>
</svg>
