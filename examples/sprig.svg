<svg xmlns="http://www.w3.org/2000/svg" viewBox="0 0 40 20">
  <g id="Leaves" fill="green">
    <circle cx="5" cy="5" r="2"/>
    <circle id="Bud" cx="15" cy="5" r="2"/>
    <circle cx="25" cy="5" r="2"/>
  </g>
  <g id="Lettering">
    <text x="3" y="18">Acme</text>
  </g>
</svg>
