<svg xmlns="http://www.w3.org/2000/svg" viewBox="0 0 288 108">
  <rect width="288" height="108" fill="#f8dfae"/>
  <circle cx="74" cy="36" r="19" fill="#f0a04b"/>
  <path fill="#86ab7e" d="M-6 72V50A10 9 0 0 1 11 46A9 8 0 0 1 26 39A12 11 0 0 1 46 43A10 9 0 0 1 62 49A9 8 0 0 1 77 50A12 11 0 0 1 97 42A11 10 0 0 1 115 38A8 8 0 0 1 129 47A13 12 0 0 1 151 42A11 10 0 0 1 170 46A10 9 0 0 1 186 49A11 10 0 0 1 204 47A8 8 0 0 1 218 40A11 10 0 0 1 236 38A11 10 0 0 1 254 47A10 9 0 0 1 270 46A11 10 0 0 1 288 40A11 10 0 0 1 307 49V72z"/>
  <path fill="#3f8060" d="M163 60V30h3v30zM142 31q2-11 14-10 9-8 18 0 12-1 14 10z"/>
  <path fill="#3f8060" d="M-6 72V62A13 12 0 0 1 15 57A13 12 0 0 1 37 56A12 11 0 0 1 57 59A8 8 0 0 1 71 59A11 10 0 0 1 90 58A8 7 0 0 1 103 54A10 9 0 0 1 119 62A10 9 0 0 1 135 53A10 9 0 0 1 151 54A9 8 0 0 1 166 56A11 10 0 0 1 184 53A10 9 0 0 1 200 56A11 10 0 0 1 219 60A9 8 0 0 1 234 58A10 9 0 0 1 250 62A8 7 0 0 1 263 62A11 10 0 0 1 282 58A12 11 0 0 1 302 54V72z"/>
  <path fill="#143d2f" d="M196 76q14-12 40-12t52-8v20z"/>
  <rect y="70" width="288" height="38" fill="#5b9ca0"/>
  <path fill="none" stroke="#4a3222" stroke-width="2" d="M226 62v15M240 62v15M254 62v15M200 69h60M204 69v8M214 69v8"/>
  <path fill="#f3efe2" d="M224 50h32v17h-32z"/>
  <path fill="#4a3222" d="M229 56h7v11h-7zM243 56h8v6h-8z"/>
  <path fill="#c28b3c" d="M216 53l24-19 24 19z"/>
  <path fill="none" stroke="#f8dfae" stroke-linecap="round" stroke-width="1.5" d="M58 75h32M66 80h16M26 95h38M44 100h30M206 92h26M236 99h18" opacity=".7"/>
  <path fill="none" stroke="#4a3222" stroke-width="1.5" d="M100 76v15M138 76v15"/>
  <path fill="#f3efe2" d="M95 77q24-7 48 0z"/>
  <g fill="#143d2f">
    <circle cx="112" cy="83" r="2.6"/><circle cx="124" cy="83" r="2.6"/>
    <path d="M108 92q0-6 4-6t4 6zM120 92q0-6 4-6t4 6z"/>
  </g>
  <path fill="#d9571c" d="M82 90h62q12 0 22-5-8 13-26 13H86z"/>
  <path fill="none" stroke="#4a3222" stroke-linecap="round" d="M112 16q4-3 6 1 2-4 6-1M128 23q3-2 5 1 1-3 5-1"/>
</svg>
