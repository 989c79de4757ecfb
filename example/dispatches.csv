transfer,route,from,to,sku,quantity,dispatched_at
T-101,BAJIO-03,CDMX,QRO,ACEITE-1L,240,2025-03-03T06:00:00-06:00
T-101,BAJIO-03,CDMX,QRO,CAFE-500,60,2025-03-03T06:00:00-06:00
T-102,BAJIO-03,CDMX,LEON,PLAYERA-M,100,2025-03-03T06:00:00-06:00
T-102,BAJIO-03,CDMX,LEON,PLAYERA-G,100,2025-03-03T06:00:00-06:00
T-103,BAJIO-03,CDMX,GDL,ACEITE-1L,480,2025-03-03T06:00:00-06:00
T-103,BAJIO-03,CDMX,GDL,TV-50,20,2025-03-03T06:00:00-06:00
T-201,NORTE-04,CDMX,QRO,CAFE-500,36,2025-03-04T06:00:00-06:00
T-202,NORTE-04,CDMX,MTY,TV-50,12,2025-03-04T06:00:00-06:00
T-301,PACIFICO-07,GDL,HMO,CAFE-500,120,2025-03-07T07:00:00-06:00
