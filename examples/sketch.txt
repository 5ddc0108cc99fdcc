SCENT
.....
..S..
.....
.....
