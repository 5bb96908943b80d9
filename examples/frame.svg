<svg xmlns="http://www.w3.org/2000/svg" viewBox="0 0 40 40">
  <clipPath id="frame">
    <rect width="30" height="30"/>
  </clipPath>
  <g id="Logo" clip-path="url(#frame)">
    <g id="Mark" transform="translate(5 5)">
      <g fill="red">
        <circle cx="4" cy="4" r="3"/>
      </g>
    </g>
    <g id="Word" transform="rotate(90)">
      <path d="M10 -10 L20 -10 L20 -20 Z"/>
    </g>
  </g>
</svg>
