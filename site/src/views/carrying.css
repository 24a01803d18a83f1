.carried {
  position: fixed;
  z-index: 10;
  width: 70px;
  translate: -50% -6px;
  transform-origin: top;
  filter: drop-shadow(0 10px 6px #0007);
  pointer-events: none;
  animation: dangle 0.5s ease-in-out infinite alternate;
}

@keyframes dangle {
  from { rotate: -7deg; }
  to { rotate: 7deg; }
}
