<svg xmlns="http://www.w3.org/2000/svg" viewBox="0 0 32 32" stroke="#1f2547" stroke-width="2">
  <rect x="2" y="17" width="8" height="13" rx="2" fill="#ffd54a"/>
  <rect x="12" y="2" width="8" height="28" rx="2" fill="#c3adff"/>
  <rect x="22" y="9" width="8" height="21" rx="2" fill="#86e0a3"/>
</svg>
