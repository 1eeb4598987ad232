<svg xmlns="http://www.w3.org/2000/svg" viewBox="0 0 32 32">
  <rect x="1" y="2" width="16" height="8" rx="3" fill="#5b9bf8"/>
  <rect x="7" y="12" width="19" height="8" rx="3" fill="#f5904a"/>
  <rect x="17" y="22" width="14" height="8" rx="3" fill="#3dbb85"/>
</svg>
