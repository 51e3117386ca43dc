/* It's wide enough for a second tap that comes down a little to one side. */
.shield { position: fixed; z-index: 2; width: 4rem; height: 4rem; translate: -50% -50% }
