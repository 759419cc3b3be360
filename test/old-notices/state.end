
14726813 25523 23 3 17089
2
