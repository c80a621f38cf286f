<svg xmlns="http://www.w3.org/2000/svg" viewBox="-34 -66 68 68">
  <path fill="#f4511e" d="M 0 0 C -22 0 -20 -22 -12 -34 Q -9 -26 -5 -26 Q -10 -48 4 -64 Q 3 -46 14 -32 C 22 -20 20 0 0 0 Z"/>
  <path fill="#ffcf33" d="M 0 0 C -11 0 -10 -11 -6 -17 Q -2 -22 2 -32 Q 2 -23 7 -16 C 11 -10 10 0 0 0 Z"/>
</svg>
