<svg xmlns="http://www.w3.org/2000/svg" viewBox="0 0 32 32">
  <path d="M23 10c9-1 9 12 0 12" fill="none" stroke="#b9653b" stroke-width="3"/>
  <path d="M3 4h21v21a4 4 0 0 1-4 4H7a4 4 0 0 1-4-4z" fill="#b9653b"/>
  <path d="M6 4h15v8H6z" fill="#f4efe2"/>
  <path d="M6 12h15v12a2 2 0 0 1-2 2H8a2 2 0 0 1-2-2z" fill="#3fa3d4"/>
</svg>
