segment,route,feet,lanes,traffic,shade,bridge,stream
Highway 9,Valley,2640,4,14000,0,no,no
Mill Creek bridge,Valley,300,4,14000,0,yes,yes
Ridge Road,Hills,2640,2,2200,20,no,no
Hemlock Lane,Hills,1800,2,150,90,no,no
