section { outline: none }
