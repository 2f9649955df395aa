
2718700842 2597 10 2 1847
