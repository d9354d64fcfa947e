# A hand that shakes more than forgiving.gestures allows for.

trace a wide tremor
meant tap
0    down index 200 300
60   move index 188 309
120  move index 222 284
180  move index 193 306
260  up   index 204 298

trace a wider tremor
meant tap
0    down index 200 300
80   move index 215 290
160  move index 176 320
240  move index 209 295
340  up   index 198 303

trace a short drag
meant drag
0    down index 200 300
200  move index 202 316
400  move index 199 331
600  up   index 200 338
