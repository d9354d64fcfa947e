trace a shaky tap
meant tap
0    down index 200 300
40   move index 204 297
80   move index 195 304
120  move index 209 292
160  move index 198 303
210  up   index 201 300
