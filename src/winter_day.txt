# A winter day with freezing fog at dawn and a deep low in the afternoon. The station plays this
# unless it's given --script.

# A clear night, with a light wind that wanders across north and dies away.
00:00 wind 350 6
00:00 pressure 1008.0
00:00 rain 0
00:00 cloud clear
02:00 wind 10 5
02:20 spikes pressure 1
03:30 wind 20 0

# Freezing fog, whose base then hovers around 1000 feet.
04:00 cloud 300/8
04:30 wind 150 0
05:10 ice wind 80
05:40 ice cloud 30
06:00 pressure 1006.0
07:00 wind 160 8
07:00 cloud 900/7
07:30 cloud 1100/7
08:00 cloud 900/7
08:30 cloud 1500/2 4000/4 12000/8

# The low comes in, and for two hours the wind hovers around 25 knots.
10:00 rain 1.5
11:00 wind 190 18 gusts 26
11:00 cloud 1800/3 3500/8
11:50 outage rain 20
12:00 wind 200 25 gusts 33
12:30 wind 205 23 gusts 33
13:00 wind 210 26 gusts 34
13:00 rain 4
13:30 wind 210 23 gusts 34
14:00 wind 215 27 gusts 40

# The cold front.
14:40 rain 22
14:40 cloud 700/7 2000/8
15:00 wind 225 34 gusts 52
15:00 pressure 986.5
15:10 wind 300 30 gusts 48
15:20 spikes wind 10
15:30 rain 2
15:40 cloud 2500/5 8000/4

# Clearing.
17:00 rain 0
18:00 wind 320 16 gusts 27
18:00 pressure 996.0
19:00 cloud 3500/2
20:30 spikes rain 1
21:00 wind 340 9
22:00 cloud clear
