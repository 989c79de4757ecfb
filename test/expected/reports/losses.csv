route,dispatched,received,redirected,in_transit,missing,loss
BAJIO-03,1000,938,48,0,14,13460.00
NORTE-04,48,48,0,0,0,0.00
PACIFICO-07,120,0,0,120,0,0.00
