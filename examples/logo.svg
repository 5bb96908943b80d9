<svg xmlns="http://www.w3.org/2000/svg" viewBox="0 0 100 100">
  <defs><path id="leaf" d="m0 0q10-10 0-20q-10 10 0 20z"/></defs>
  <g id="artboard" transform="translate(50 50)">
    <g id="plant" fill="green" transform="scale(2)">
      <g><use href="#leaf"/></g>
      <g transform="rotate(90)"><use href="#leaf" fill="olive"/></g>
    </g>
    <g id="halo" transform="scale(2 1)"><circle r="20" fill="none" stroke="gold"/></g>
    <g id="shadow" opacity="0.3"><rect x="-20" y="30" width="40" height="4"/></g>
  </g>
</svg>
