chainage_m,potential_mv,marker
100,-612,Test post 1
108,-615,
113,,Old fence
116,-621,
124,-618,
132,-610,
140,-606,
148,-609,
152,-611,Test post 2
