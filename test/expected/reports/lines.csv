route,transfer,from,to,sku,dispatched,received,redirected,in_transit,missing,loss
BAJIO-03,T-101,CDMX,QRO,ACEITE-1L,240,240,0,0,0,0.00
BAJIO-03,T-101,CDMX,QRO,CAFE-500,60,60,0,0,0,0.00
BAJIO-03,T-102,CDMX,LEON,PLAYERA-G,100,100,0,0,0,0.00
BAJIO-03,T-102,CDMX,LEON,PLAYERA-M,100,100,0,0,0,0.00
BAJIO-03,T-103,CDMX,GDL,ACEITE-1L,480,420,48,0,12,462.00
BAJIO-03,T-103,CDMX,GDL,TV-50,20,18,0,0,2,12998.00
NORTE-04,T-201,CDMX,QRO,CAFE-500,36,36,0,0,0,0.00
NORTE-04,T-202,CDMX,MTY,TV-50,12,12,0,0,0,0.00
PACIFICO-07,T-301,GDL,HMO,CAFE-500,120,0,0,120,0,0.00
