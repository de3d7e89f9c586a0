policy,date
P1,2022-08-19
P1,2023-06-15
P2,2023-02-28
P2,2023-05-20
P3,2023-12-24
