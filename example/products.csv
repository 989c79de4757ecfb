sku,family,unit_cost,name
ACEITE-1L,,38.50,Aceite de maíz 1 L
CAFE-500,,112.00,Café molido 500 g
PLAYERA-M,PLAYERA,89.90,Playera blanca mediana
PLAYERA-G,PLAYERA,94.90,Playera blanca grande
TV-50,,6499.00,Pantalla de 50 pulgadas
