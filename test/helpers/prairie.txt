CLEARANCES 450 200 520
TURBINE 130 3:0:0.8 5:400:0.8 7:1200:0.8 9:2500:0.78 11:3400:0.6 15:3400:0.22 25:3400:0.05
WIND 0 90 4:400 7:600 10:300 14:80
WIND 90 90 4:350 7:450 10:200 14:40
WIND 180 90 4:500 7:900 10:600 14:200
WIND 270 90 4:700 7:1400 10:1200 14:600
CAP 100
GRID 100
