ra,dec,radius
150.202,-30.101,15
