<svg xmlns="http://www.w3.org/2000/svg" width="28" height="28" stroke-linejoin="round">
  <defs><path id="e" d="M4 18 17 5l7 7-11 11H9ZM9 13l7 7"/></defs>
  <use href="#e" fill="#fff" stroke="#fff" stroke-width="5"/>
  <use href="#e" fill="none" stroke="#26324a" stroke-width="2.2"/>
</svg>
