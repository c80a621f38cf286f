.target { fill: transparent; stroke-width: 3; cursor: pointer; outline: none }
.target:hover, .target:focus-visible, .chosen { fill: rgb(255 176 46 / 0.14); stroke: #ff9d1c }
