<svg xmlns="http://www.w3.org/2000/svg" viewBox="0 0 32 32"><rect width="32" height="32" rx="7" fill="#0b6b4a"/><path d="M13 6h6l8 21H5z" fill="#fff"/><path d="M16 8v3m0 3v4m0 3v6" stroke="#0b6b4a" stroke-width="2"/></svg>
