
3558308348 6775 21 2 2635
