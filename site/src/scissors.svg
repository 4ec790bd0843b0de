<svg xmlns="http://www.w3.org/2000/svg" width="28" height="28" fill="none" stroke-linecap="round">
  <defs><path id="s" d="M9 10 25 22M9 18 25 6M9 10a3.5 3.5 0 1 0-.1.1M9 18a3.5 3.5 0 1 1-.1-.1"/></defs>
  <use href="#s" stroke="#fff" stroke-width="5"/>
  <use href="#s" stroke="#26324a" stroke-width="2.2"/>
</svg>
