TRIPS
Truck 12 on Valley: 3 trips
  1. 21:00 Mill Creek bridge to 00:00+1 Mill Creek bridge: 630 lb salt, 10 gal brine
  2. 01:00+1 Highway 9 to 01:00+1 Mill Creek bridge: 534 lb salt
  3. 02:00+1 Highway 9 to 02:00+1 Mill Creek bridge: 500 lb salt, 114 lb sand
Truck 7 on Hills: 5 trips
  1. 21:00 Ridge Road to 22:00 Hemlock Lane: 100 lb salt, 40 gal brine, 682 lb sand
  2. 23:00 Ridge Road to 23:00 Hemlock Lane: 100 lb salt, 341 lb sand
  3. 00:00+1 Ridge Road to 00:00+1 Hemlock Lane: 250 lb salt, 341 lb sand
  4. 01:00+1 Ridge Road to 01:00+1 Hemlock Lane: 250 lb salt, 341 lb sand
  5. 02:00+1 Ridge Road to 02:00+1 Hemlock Lane: 841 lb sand

SHED BY HOUR
  21:00 2 loads, 845 lb issued, 2,155 lb left
  23:00 1 load, 100 lb issued, 2,055 lb left
  00:00+1 1 load, 250 lb issued, 1,805 lb left
  01:00+1 2 loads, 784 lb issued, 1,021 lb left
  02:00+1 2 loads, 500 lb issued, 521 lb left

