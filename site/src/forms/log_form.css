.log { --code-min-height: 10rem; --code-max-height: 40dvh; min-width: 0 }
