
3938005249 2634 11 2 1847
