
1080081113 12364 37 2 3253
