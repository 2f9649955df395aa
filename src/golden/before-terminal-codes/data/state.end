
3158374550 2561 12 2 1432
