id,ra,dec,error,mag
G1,150.00010,-30.00010,0.1,18.2
G2,150.00100,-29.99960,0.1,22.4
G3,150.10040,-30.00020,0.1,20.6
G4,150.09960,-29.99970,0.1,20.9
G5,0.00120,-45.00020,0.1,17.8
G6,190.00000,-89.99990,0.1,19.3
G7,150.21000,-30.10500,0.1,21.7
