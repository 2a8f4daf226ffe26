<svg xmlns="http://www.w3.org/2000/svg" viewBox="0 0 32 32">
  <path d="M16 2 31 15h-4v15H5V15H1z" fill="#d9a441"/>
  <path d="M5 18h22v12H5z" fill="#1f7a55"/>
</svg>
