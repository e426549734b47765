
2239182225 5927 17 2 2869
