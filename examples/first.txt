chain london paris oslo
0   publish quake Quake kills 40
100 correct quake Quake injures 40
105 read quake at london
125 read quake at oslo
126 read quake at paris
