h2 { font-size: 1.8rem; outline: none; }
hgroup p { font-size: 0.875em; }
