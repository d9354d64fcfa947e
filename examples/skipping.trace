# A trembling finger that loses the glass for a moment.

trace a drag that skips
meant drag
0    down index 200 300
200  move index 202 340
600  up   index 200 420
632  down index 203 424
800  move index 201 470
1000 up   index 204 520
