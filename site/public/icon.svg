<svg xmlns="http://www.w3.org/2000/svg" viewBox="0 0 32 32"><path d="M5 29C-2 14 14 14 16 3 18 14 34 14 27 29Z" fill="#f7a82b" stroke="#26324a" stroke-width="2" stroke-linejoin="round"/><path d="M11 29 16 17 21 29Z" fill="#43284a"/></svg>
