fault,date,from_m,to_m,top,alignment,cant,twist
3,2026-09-06,700,820,18,9,7,6
70,2026-09-06,5010,5090,11,8,6,5
12,2026-09-06,9000,9200,8,7,5.5,8
12,2026-11-05,9000,9200,8.9,7,5.7,8.3
3,2026-11-14,tamped,,,,,
70,2026-12-05,5000,5080,15.5,7.9,6.9,5.9
12,2026-12-05,9000,9200,9,7,6,9.5
405,2026-12-20,1500,1512,12.25,13,5,4
