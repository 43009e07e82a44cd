<svg xmlns="http://www.w3.org/2000/svg" viewBox="-32 2 64 64">
  <path fill="#cb6232" d="M-14 6H14L10 17C23 22 28 31 28 40C28 54 17 63 9 63H-9C-17 63-28 54-28 40C-28 31-23 22-10 17Z"/>
  <path fill="none" stroke="#fdf3df" stroke-width="4" d="M-24 44l8-9 8 9 8-9 8 9 8-9 8 9"/>
</svg>
