74 200 2 10e6eaaf9ab40d00
74 0 1 ae6973496fc150a6
74 15810 0 3720b2cd47ac7760
79 134 1 5b8c6a60daa93cdb
13 3 1 7f188298b63ddd22
13 1 254 e750e3fa7764c613
13 254 1 d21daaa867430d9a
20 1020 127 61e2379e841b1a86
45 100 30 3300ff6268d186a2
4000 70000 3 543f5752700180e9
