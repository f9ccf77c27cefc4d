OPEN valley
PARCEL hansen signed 0,0 1800,0 1900,1100 0,1200
PARCEL mill signed 1800,0 2800,100 2700,900 1900,1100
PARCEL orchard unsigned 0,1200 1900,1100 1700,1900 300,2000
PARCEL village unsigned 2700,900 2800,100 3400,200 3300,1000
PARCEL verge unsigned 0,0 0,-120 1800,-120 1800,0
PARCEL olsen unsigned -1400,0 -1200,0 -1200,1600 -1400,1600
PARCEL berg unsigned -1200,0 -1000,0 -1000,1600 -1200,1600
HOMES 2950,350 3000,800 900,2200
CLEARANCES 600 150 520
TURBINE 130 3:0:0.8 5:400:0.8 7:1200:0.8 9:2500:0.78 11:3400:0.6 15:3400:0.22 25:3400:0.05
WIND 0 90 4:400 7:600 10:300 14:80
WIND 90 90 4:350 7:450 10:200 14:40
WIND 180 90 4:500 7:900 10:600 14:200
WIND 270 90 4:700 7:1400 10:1200 14:600
CAP 25
GRID 50
