# A million readers arrive in ten seconds, and one node can only serve 25,000 a second.
# Play it with and without --tail-only.
chain london paris berlin madrid oslo
latency 5..25

0     cost reads 40
0     cost questions 5
0     publish quake Quake kills 40
500   crowd quake 1000000 over 10000
2000  correct quake Quake injures 40
5000  correct quake Quake injures 14
9000  takedown quake
