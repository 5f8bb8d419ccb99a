// The school hall, with four badminton courts for play at the same time. Lengths are in meters.
hall 34.5 20

court Basketball
  color black
  priority 5
  margin 2
  rectangle 0 0 28 15
  line 14 0 14 15
  circle 14 7.5 1.8
  // The keys and their free-throw circles
  rectangle 0 5.05 5.8 9.95
  rectangle 22.2 5.05 28 9.95
  arc 5.8 7.5 1.8 -90 90
  arc 22.2 7.5 1.8 90 270
  // The three-point lines
  line 0 0.9 2.99 0.9
  line 0 14.1 2.99 14.1
  arc 1.575 7.5 6.75 -77.9 77.9
  line 28 0.9 25.01 0.9
  line 28 14.1 25.01 14.1
  arc 26.425 7.5 6.75 102.1 257.9

court Netball
  color red
  priority 4
  margin 1.5
  rectangle 0 0 30.5 15.25
  line 10.167 0 10.167 15.25
  line 20.333 0 20.333 15.25
  circle 15.25 7.625 0.45
  arc 0 7.625 4.9 -90 90
  arc 30.5 7.625 4.9 90 270

court Volleyball
  color green
  priority 3
  margin 3
  rectangle 0 0 18 9
  line 6 0 6 9
  line 9 0 9 9
  line 12 0 12 9

court Tennis
  color yellow
  priority 2
  margin 3
  rectangle 0 0 23.77 10.97
  line 0 1.37 23.77 1.37
  line 0 9.6 23.77 9.6
  line 5.485 1.37 5.485 9.6
  line 18.285 1.37 18.285 9.6
  line 5.485 5.485 18.285 5.485
  line 0 5.485 0.1 5.485
  line 23.67 5.485 23.77 5.485

court Badminton
  color white
  priority 1
  margin 1.5
  count 4
  rectangle 0 0 13.4 6.1
  line 0 0.46 13.4 0.46
  line 0 5.64 13.4 5.64
  line 0.76 0 0.76 6.1
  line 12.64 0 12.64 6.1
  line 4.72 0 4.72 6.1
  line 8.68 0 8.68 6.1
  line 0 3.05 4.72 3.05
  line 8.68 3.05 13.4 3.05
