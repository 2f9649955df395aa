
4212550679 10259 54 2 1432
