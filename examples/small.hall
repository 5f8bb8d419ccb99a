hall 22 13

court Volleyball
  color green
  priority 2
  margin 2
  rectangle 0 0 18 9
  line 6 0 6 9
  line 9 0 9 9
  line 12 0 12 9

court Badminton
  color white
  priority 1
  margin 1.5
  rectangle 0 0 13.4 6.1
  line 4.72 0 4.72 6.1
  line 8.68 0 8.68 6.1
