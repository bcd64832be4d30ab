/* It may cover what's tapped next. */
:global(#tapped-tip) { pointer-events: none }
