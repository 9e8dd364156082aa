id,ra,dec,error,flux
compact,150.00000,-30.00000,0.8,12.5
blended,150.10000,-30.00000,1.5,0.9
west lobe,359.99400,-45.00000,1.0,31.0
east lobe,0.00800,-45.00000,1.0,24.0
polar,10.00000,-89.99980,1.0,3.2
blank,150.20000,-30.10000,1.0,0.6
