# A wrong headline is corrected while acknowledgments are slow, and later taken down.
chain london paris oslo
latency 10

0    publish quake Quake kills 40
100  delay acks to paris by 300
100  correct quake Quake injures 40

# London holds the correction, but Oslo hasn't committed it yet.
105  read quake at london
# Oslo has, and a reader sees it there. Paris hasn't heard, so it asks.
125  read quake at oslo
126  show
126  read quake at paris

# The tail names v2, but the takedown's ack reaches London before that reply does.
500  delay acks to paris by 0
500  delay replies to london by 100
500  takedown quake
501  read quake at london
