.llama { display: block; width: 100%; }
.mountains { position: absolute; inset: auto 0 0; width: 100%; height: max(7rem, 16.7vw); }
.far { fill: light-dark(#a9a8d4, #393765); }
.snow { fill: light-dark(#ffffff, #a5a6cf); }
.middle { fill: light-dark(#d9bd78, #4a4540); }
.near { fill: light-dark(#8fae62, #2c4436); }
