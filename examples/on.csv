chainage_m,potential_mv,marker
0,-930,Test post 1
5,-905,
10,-840,
15,-790,
20,-835,
25,-900,
40,-935,
45,-940,
50,-945,Test post 2
