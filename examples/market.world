// A river town on three servers, on market day.

terrain ..............~~....................
terrain ..####........~~..........###.###...
terrain ..#..#........~~..........#.....#...
terrain ====================================
terrain ........=.....~~..........#.....#...
terrain ........=.....~~..........#######...
terrain ........=......~~...................
terrain ........=.......~~..................
terrain ..##....=========================...
terrain ..##.............~~.................
terrain .................~~......~~~........
terrain .................~~.....~~~~~.......

cell 6 by 4
owners AABBCC
owners AABBCC
owners AABBCC

margin 2
crowd 6

// A courier crosses the whole map, and B crashes just as she's handed to it.
character ann at 2,3 carrying letter coin
item ring at 24,3
item gem at 3,11
route ann 24,3 take ring 29,3 29,2
crash B at 13 for 5

// A guard paces over A's border with B all day, and is never handed over.
character guard at 11,6 carrying pike
route guard 13,6 wait 9 10,6 wait 9 repeat

// Two hunters chase a thief over the south bridge. The three cross as one.
character thief at 8,8 health 60 carrying purse
character hal at 7,8 health 30
character ivy at 6,8 health 30
route thief wait 20 31,8
route hal wait 20 30,8
route ivy wait 20 29,8
fight hal thief at 21 for 22 running
fight ivy thief at 21 for 22 running

// A duel across B's border with C.
character dax at 23,10 health 4 carrying sword
character eve at 24,9 carrying axe
fight eve dax at 4 for 6

// Traders fill the market, until C has to give some of its ground away.
character mo at 34,0 carrying wool
character ned at 35,5 carrying salt
character oda at 20,0 carrying fish
route mo 34,3 31,3 31,2
route ned 35,3 28,3 28,4
route oda wait 30 20,3 27,3 27,2
