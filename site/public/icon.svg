<svg xmlns="http://www.w3.org/2000/svg" viewBox="0 0 32 32" stroke="#3a2923" stroke-width="1.5" stroke-linejoin="round">
  <path d="M16 0 V6 M5 17 Q5 7 16 6 Q27 7 27 17" fill="none" stroke="#96642c" stroke-width="2.5"/>
  <path d="M4 18 H28 L25 30 H7 Z" fill="#dba55e"/>
  <rect x="2" y="15.5" width="28" height="5" rx="2.5" fill="#dd4438"/>
</svg>
