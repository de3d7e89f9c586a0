policy,date
P1,2024-08-19
P3,2024-02-01
