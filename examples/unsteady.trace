# Gestures made by a hand that lingers, rests and strays.

trace a lingering tap
meant tap
0    down index 200 300
300  move index 202 301
650  up   index 201 303

trace a tap beside a resting thumb
meant tap
0    down thumb 20 700
900  move thumb 23 702
1000 down index 200 300
1060 move thumb 21 698
1180 up   index 202 301
2500 up   thumb

trace a knuckle lands during a drag
meant drag
0    down index 200 300
200  move index 203 340
600  move index 198 420
700  down knuckle 290 520
800  move index 204 470
800  move knuckle 292 526
900  up   index
950  up   knuckle
