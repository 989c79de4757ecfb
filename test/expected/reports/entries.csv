entry,reason,route,receipt,sku,quantity,value,from_account,from_site,from_transfer,to_account,to_site,to_transfer
1,wrong_variant,BAJIO-03,L-412,PLAYERA-M,20,1798.00,transit,LEON,T-102,stock,LEON,
1,wrong_variant,BAJIO-03,L-412,PLAYERA-G,20,1898.00,stock,LEON,,transit,LEON,T-102
2,wrong_stop,BAJIO-03,Q-881,ACEITE-1L,48,1848.00,transit,GDL,T-103,transit,QRO,T-101
3,wrong_transfer,NORTE-04,Q-882,CAFE-500,36,4032.00,transit,QRO,T-201,transit,QRO,T-101
4,write_off,BAJIO-03,,ACEITE-1L,12,462.00,transit,GDL,T-103,loss,GDL,T-103
5,write_off,BAJIO-03,,TV-50,2,12998.00,transit,GDL,T-103,loss,GDL,T-103
