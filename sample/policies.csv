policy,birth,start,lapse,reinstatement
P1,1980-06-15,2020-03-10,,
P2,1980-02-29,2021-09-01,2023-04-01;2024-10-01,2023-07-01
P3,1981-11-30,2023-02-01,2024-02-01,
