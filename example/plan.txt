ROUTE Valley
Load: 1,664 lb salt, 10 gal brine, 114 lb sand

  From     Until    Pavement °F     Treatment per lane-mile
Highway 9 (2,640 ft, 4 lanes): 1,550 lb salt
  21:00    22:00    35.4            none
  22:00    23:00    33.9            plow
  23:00    00:00+1  31.1            salt 100 lb
  00:00+1  01:00+1  27.2            salt 175 lb
  01:00+1  03:00+1  17.8 to 22.3    salt 250 lb
Mill Creek bridge (300 ft, 4 lanes, bridge, stream): 114 lb salt, 10 gal brine, 114 lb sand
  21:00    22:00    33.4            brine 40 gal
  22:00    00:00+1  27.5 to 31.1    salt 100 lb
  00:00+1  02:00+1  17.2 to 22.9    salt 150 lb (streamside limit)
  02:00+1  03:00+1  12.8            sand 500 lb (too cold for salt)

ROUTE Hills
Load: 700 lb salt, 40 gal brine, 2,546 lb sand

  From     Until    Pavement °F     Treatment per lane-mile
Ridge Road (2,640 ft, 2 lanes): 700 lb salt, 40 gal brine, 500 lb sand
  21:00    22:00    32.2            brine 40 gal
  22:00    00:00+1  27.9 to 30.7    salt 100 lb
  00:00+1  02:00+1  19.1 to 24.0    salt 250 lb
  02:00+1  03:00+1  14.6            sand 500 lb (too cold for salt)
Hemlock Lane (1,800 ft, 2 lanes): 2,046 lb sand
  21:00    02:00+1  18.4 to 31.5    sand 500 lb (shed is short)
  02:00+1  03:00+1  13.9            sand 500 lb (too cold for salt)

TRUCK LOADS
Route         Salt lb  Brine gal  Sand lb  Salt in brine lb  From shed lb
Valley          1,664         10      114                23         1,687
Hills             700         40    2,546                92           792
Total issued    2,364         50    2,660               115         2,479

Salt shed: 3,000 lb in stock, 2,479 lb issued, 521 lb left.
SHORT: the full plan needs 3,021 lb. Sand replaces salt on 1 segment, with up to 150 vehicles a day.
