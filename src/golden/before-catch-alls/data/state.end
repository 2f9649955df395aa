
1739151551 9710 56 2 1431
