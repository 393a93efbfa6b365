0 2112292460 120000
1000 113985218 120000
2000 3015636842 120000
3000 2134289909 120000
4000 691093417 120000
5000 1158785128 120000
6000 3523885477 120000
7000 3276708195 120000
8000 3846729402 120000
9000 301591282 120000
