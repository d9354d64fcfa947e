# One of each gesture, made cleanly.

trace tap
meant tap
0   down index 200 300
90  up   index 201 300

trace double tap
meant double_tap
0   down index 200 300
80  up   index
200 down index 204 303
270 up   index

trace long press
meant long_press
0    down index 200 300
1600 up   index

trace drag
meant drag
0   down index 200 300
200 move index 200 340
600 up   index 200 420

trace swipe left
meant swipe_left
0   down index 400 300
40  move index 360 302
80  move index 290 306
100 up   index 250 309

trace zoom in
meant zoom_in
0   down thumb 200 400
30  down index 260 320
120 move thumb 185 420
120 move index 275 300
300 up   index
320 up   thumb
