route,stop,site,due_at,arrived_at
BAJIO-03,1,CDMX,2025-03-03T05:00:00-06:00,2025-03-03T05:00:00-06:00
BAJIO-03,2,QRO,2025-03-03T10:00:00-06:00,2025-03-03T10:20:00-06:00
BAJIO-03,3,LEON,2025-03-03T14:00:00-06:00,2025-03-03T14:45:00-06:00
BAJIO-03,4,GDL,2025-03-03T19:00:00-06:00,2025-03-03T20:10:00-06:00
NORTE-04,1,CDMX,2025-03-04T05:00:00-06:00,2025-03-04T05:10:00-06:00
NORTE-04,2,QRO,2025-03-04T10:00:00-06:00,2025-03-04T09:50:00-06:00
NORTE-04,3,MTY,2025-03-04T22:00:00-06:00,2025-03-04T23:30:00-06:00
PACIFICO-07,1,GDL,2025-03-07T06:00:00-06:00,2025-03-07T06:00:00-06:00
PACIFICO-07,2,HMO,2025-03-08T09:00:00-07:00,
