segment,hour,air,sun,weather
Highway 9,21,34,0,frost
Highway 9,22,31,0,light snow
Highway 9,23,27,0,light snow
Highway 9,24,22,0,heavy snow
Highway 9,25,16,0,heavy snow
Highway 9,26,12,0,heavy snow
Mill Creek bridge,21,34,0,frost
Mill Creek bridge,22,31,0,light snow
Mill Creek bridge,23,27,0,light snow
Mill Creek bridge,24,22,0,heavy snow
Mill Creek bridge,25,16,0,heavy snow
Mill Creek bridge,26,12,0,heavy snow
Ridge Road,21,32,0,frost
Ridge Road,22,29,0,light snow
Ridge Road,23,25,0,light snow
Ridge Road,24,20,0,heavy snow
Ridge Road,25,14,0,heavy snow
Ridge Road,26,10,0,heavy snow
Hemlock Lane,21,31.5,0,frost
Hemlock Lane,22,28.5,0,light snow
Hemlock Lane,23,24.5,0,light snow
Hemlock Lane,24,19.5,0,heavy snow
Hemlock Lane,25,13.5,0,heavy snow
Hemlock Lane,26,9.5,0,heavy snow
