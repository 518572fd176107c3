script Cat
1 count 3
2 jump 9 when counted
3 jump 7 unless touching mouse
4 do say Got you!
5 jump 9
6 jump 8
7 do move 10
8 jump 2
9 stop
10 do play meow
script Mouse
1 jump 3
2 do hide
3 do squeak
4 jump 2
