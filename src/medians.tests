expect usual([9, 1, 200, 3, 4]) == 4
expect usual([9, 1, 200, 4]) == 6
expect usual([-1, -1, 0, 0]) == -1
