<svg xmlns="http://www.w3.org/2000/svg" viewBox="0 0 32 32" stroke="#fff">
  <circle cx="16" cy="16" r="15" fill="#cf7d16"/>
  <circle cx="16" cy="20" r="10" fill="#5468c9"/>
  <circle cx="16" cy="24" r="5" fill="#0f7b84"/>
</svg>
