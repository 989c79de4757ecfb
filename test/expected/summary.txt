Route        Dispatched  Received  Redirected  In transit  Missing  Loss (MXN)
BAJIO-03          1,000       938          48           0       14   13,460.00
NORTE-04             48        48           0           0        0        0.00
PACIFICO-07         120         0           0         120        0        0.00
All routes        1,168       986          48         120       14   13,460.00

Finding                       Units  Value (MXN)
Unloaded at the wrong stop       48     1,848.00
Booked as another variant        20     1,798.00
Booked to the wrong transfer     36     4,032.00
Unexplained surplus               2    12,998.00
