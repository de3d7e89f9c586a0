age,policy_year,rate
41,1,0.0009
41,,0.0015
42,1,0.001
42,,0.0017
43,,0.0019
44,,0.0021
