
1415787693 3446 13 2 2529
