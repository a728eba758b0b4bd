.welcome { justify-content: center; }
h2 { font-size: 1.5rem; }
p { font-size: 1.0625rem; line-height: 1.4; }
