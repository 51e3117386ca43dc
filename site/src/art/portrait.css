.portrait { display: block; width: 100% }
.portrait > g { transition: opacity 1.2s }
