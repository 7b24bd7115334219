
174147672 4207 10 2 2673
