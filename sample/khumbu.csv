marker,height_m,status
LUKLA,2860.00000,held
CHORTEN,2864.04167,adjusted
BRIDGE,2866.49514,adjusted
GOMPA,2867.60681,adjusted
RIDGE,2870.21415,unchecked
