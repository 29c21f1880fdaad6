chainage_m,potential_mv,marker
0,-765,Test post 1
5,-742,
10,-698,
15,-661,
20,-695,
25,-738,
40,-760,
45,-768,
50,-772,Test post 2
