
3025744068 6424 13 2 3007
