<svg xmlns="http://www.w3.org/2000/svg" viewBox="0 0 32 32">
  <path d="M16 0v4M16 26v6M13 27v4M19 27v4" stroke="#d9a021" stroke-width="1.5"/>
  <ellipse cx="16" cy="15" rx="13" ry="10.5" fill="#c22d21"/>
  <ellipse cx="16" cy="15" rx="7" ry="10.2" fill="none" stroke="#f0b95a" stroke-width=".8"/>
  <path d="M16 5v20" stroke="#f0b95a" stroke-width=".8"/>
  <path d="M11.5 4.5h9M11.5 25.5h9" stroke="#d9a021" stroke-width="3" stroke-linecap="round"/>
</svg>
