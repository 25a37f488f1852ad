truck,route,hopper,tank
Truck 7,Hills,1000,40
Truck 12,Valley,1000,50
