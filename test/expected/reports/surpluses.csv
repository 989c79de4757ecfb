receipt,site,transfer,sku,surplus,value
M-530,MTY,T-202,TV-50,2,12998.00
