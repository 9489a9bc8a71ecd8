# A million readers arrive in ten seconds, while the story is corrected twice and taken down.
chain london paris berlin madrid oslo
latency 5..25

0     publish quake Quake kills 40
500   crowd quake 1000000 over 10000
2000  correct quake Quake injures 40
5000  delay acks to madrid by 2000
5000  correct quake Quake injures 14
5040  show
9000  takedown quake
