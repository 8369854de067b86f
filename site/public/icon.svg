<svg xmlns="http://www.w3.org/2000/svg" viewBox="0 0 32 32">
  <circle cx="16" cy="14" r="13" fill="#2f62a3"/>
  <path d="M8 24v-8h4v4h1.5v-9L16 6l2.5 5v9H20v-6h4v10z" fill="#f4f8ff"/>
  <path d="M8 23h16l3 8H5z" fill="#c99c48"/>
</svg>
