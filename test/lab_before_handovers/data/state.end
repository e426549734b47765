
2703781306 5953 15 2 3120
