receipt,site,transfer,sku,quantity,received_at
Q-881,QRO,T-101,ACEITE-1L,288,2025-03-03T11:30:00-06:00
Q-881,QRO,T-101,CAFE-500,60,2025-03-03T11:30:00-06:00
L-412,LEON,T-102,PLAYERA-M,80,2025-03-03T16:00:00-06:00
L-412,LEON,T-102,PLAYERA-G,120,2025-03-03T16:00:00-06:00
G-207,GDL,T-103,ACEITE-1L,420,2025-03-04T08:15:00-06:00
G-207,GDL,T-103,TV-50,18,2025-03-04T08:15:00-06:00
Q-882,QRO,T-101,CAFE-500,36,2025-03-04T11:00:00-06:00
M-530,MTY,T-202,TV-50,14,2025-03-05T07:40:00-06:00
