<svg xmlns="http://www.w3.org/2000/svg" viewBox="0 0 32 32">
  <rect width="32" height="32" rx="7" fill="#0d1317"/>
  <circle cx="11" cy="16" r="6" fill="#f4b04f"/>
  <circle cx="19" cy="16" r="8" fill="none" stroke="#55d3cb" stroke-width="2.5"/>
</svg>
