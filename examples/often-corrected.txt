# 200,000 readers arrive in two seconds, while the story is corrected every 50 ms.
# Play it with and without --share-questions.
chain london paris berlin madrid oslo
latency 10

0     cost reads 20
0     cost questions 15
0     publish quake Quake injures 1
500   crowd quake 200000 over 2000
500   correct quake Quake injures 2
550   correct quake Quake injures 3
600   correct quake Quake injures 4
650   correct quake Quake injures 5
700   correct quake Quake injures 6
750   correct quake Quake injures 7
800   correct quake Quake injures 8
850   correct quake Quake injures 9
900   correct quake Quake injures 10
950   correct quake Quake injures 11
1000  correct quake Quake injures 12
1050  correct quake Quake injures 13
1100  correct quake Quake injures 14
1150  correct quake Quake injures 15
1200  correct quake Quake injures 16
1250  correct quake Quake injures 17
1300  correct quake Quake injures 18
1350  correct quake Quake injures 19
1400  correct quake Quake injures 20
1450  correct quake Quake injures 21
1500  correct quake Quake injures 22
1550  correct quake Quake injures 23
1600  correct quake Quake injures 24
1650  correct quake Quake injures 25
1700  correct quake Quake injures 26
1750  correct quake Quake injures 27
1800  correct quake Quake injures 28
1850  correct quake Quake injures 29
1900  correct quake Quake injures 30
1950  correct quake Quake injures 31
2000  correct quake Quake injures 32
2050  correct quake Quake injures 33
2100  correct quake Quake injures 34
2150  correct quake Quake injures 35
2200  correct quake Quake injures 36
2250  correct quake Quake injures 37
2300  correct quake Quake injures 38
2350  correct quake Quake injures 39
2400  correct quake Quake injures 40
2450  correct quake Quake injures 41
