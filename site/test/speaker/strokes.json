{"tempo":122,"passes":[
[["bass",0,45,17,3,100],["bass",3,45,17,3,100],["bass",6,50,52,9,100],["bass",8,43,24,2,100],["bass",11,43,24,2,100],["bass",14,50,52,8,100],["bass",16,48,-20,10,100],["bass",19,48,-20,11,100],["bass",22,55,-5,5,100],["bass",24,38,-23,4,100],["bass",27,38,-23,5,100],["bass",30,45,17,0,100],["tenor",0,81,41,10,100],["tenor",1,81,41,4,100],["tenor",3,80,43,11,100],["tenor",4,83,-8,11,100],["tenor",6,79,-32,6,100],["tenor",8,74,11,8,100],["tenor",10,78,0,7,100],["tenor",11,79,-32,9,100],["tenor",14,79,-32,5,100],["tenor",16,79,-32,3,100],["tenor",17,76,21,6,100],["tenor",19,74,11,5,100],["tenor",20,80,43,2,100],["tenor",22,77,-43,1,100],["tenor",24,78,0,8,100],["tenor",26,74,11,11,100],["tenor",28,69,-19,11,100],["tenor",0,81,-38,5,100],["tenor",1,81,-38,4,100],["tenor",3,80,40,7,100],["tenor",4,83,-14,12,100],["tenor",6,79,19,3,100],["tenor",8,74,-25,2,100],["tenor",10,78,18,10,100],["tenor",11,79,19,4,100],["tenor",14,79,19,1,100],["tenor",16,79,19,9,100],["tenor",17,76,-44,3,100],["tenor",19,74,-25,11,100],["tenor",20,79,19,0,100],["tenor",22,76,-44,8,100],["tenor",24,78,18,0,100],["tenor",26,74,-25,0,100],["tenor",28,68,37,9,100],["seconds",0,76,3,0,100],["seconds",1,76,3,3,100],["seconds",3,76,3,3,100],["seconds",4,81,-7,0,100],["seconds",6,76,3,0,100],["seconds",8,71,34,8,100],["seconds",10,74,43,0,100],["seconds",11,74,43,0,100],["seconds",14,74,43,9,100],["seconds",16,76,3,2,100],["seconds",17,72,-40,1,100],["seconds",19,71,34,6,100],["seconds",20,78,26,11,100],["seconds",22,74,43,4,100],["guitar",3,61,-27,11,100],["guitar",3,64,-18,11,100],["guitar",6,59,18,9,100],["guitar",6,62,26,9,100],["guitar",11,59,18,7,100],["guitar",11,62,26,7,100],["guitar",14,59,18,6,100],["guitar",14,62,26,6,100],["guitar",19,64,-18,0,100],["guitar",19,55,-12,0,100],["guitar",22,64,-18,11,100],["guitar",22,55,-12,11,100],["guitar",27,66,-21,2,100],["guitar",27,57,-17,2,100],["guitar",30,66,-21,2,100],["guitar",30,57,-17,2,100],["bass",0,43,-2,7,80],["bass",3,43,-2,30,80],["bass",6,50,-1,28,80],["bass",8,43,-2,35,80],["bass",11,43,-2,9,80],["bass",14,51,3,9,80],["bass",16,48,-5,1,80],["bass",19,48,-5,28,80],["bass",22,55,-5,30,80],["bass",24,38,2,6,80],["bass",27,38,2,35,80],["bass",30,45,4,39,80]],
[["bass",0,45,17,3,100],["bass",3,45,17,3,100],["bass",6,50,52,9,100],["bass",8,43,24,2,100],["bass",11,43,24,2,100],["bass",14,50,52,8,100],["bass",16,48,-20,10,100],["bass",19,48,-20,11,100],["bass",22,55,-5,5,100],["bass",24,38,-23,4,100],["bass",27,38,-23,5,100],["bass",30,45,17,0,100],["tenor",0,81,41,10,100],["tenor",1,81,41,4,100],["tenor",3,80,43,11,100],["tenor",4,83,-8,11,100],["tenor",6,79,-32,6,100],["tenor",8,74,11,8,100],["tenor",10,78,0,7,100],["tenor",11,79,-32,9,100],["tenor",14,79,-32,5,100],["tenor",16,79,-32,3,100],["tenor",17,76,21,6,100],["tenor",19,74,11,5,100],["tenor",20,80,43,2,100],["tenor",22,77,-43,1,100],["tenor",24,78,0,8,100],["tenor",26,74,11,11,100],["tenor",28,69,-19,11,100],["tenor",0,81,-38,5,100],["tenor",1,81,-38,4,100],["tenor",3,80,40,7,100],["tenor",4,83,-14,12,100],["tenor",6,79,19,3,100],["tenor",8,74,-25,2,100],["tenor",10,78,18,10,100],["tenor",11,79,19,4,100],["tenor",14,79,19,1,100],["tenor",16,79,19,9,100],["tenor",17,76,-44,3,100],["tenor",19,74,-25,11,100],["tenor",20,79,19,0,100],["tenor",22,76,-44,8,100],["tenor",24,78,18,0,100],["tenor",26,74,-25,0,100],["tenor",28,68,37,9,100],["seconds",0,76,3,0,100],["seconds",1,76,3,3,100],["seconds",3,76,3,3,100],["seconds",4,81,-7,0,100],["seconds",6,76,3,0,100],["seconds",8,71,34,8,100],["seconds",10,74,43,0,100],["seconds",11,74,43,0,100],["seconds",14,74,43,9,100],["seconds",16,76,3,2,100],["seconds",17,72,-40,1,100],["seconds",19,71,34,6,100],["seconds",20,78,26,11,100],["seconds",22,74,43,4,100],["guitar",3,61,-27,11,100],["guitar",3,64,-18,11,100],["guitar",6,59,18,9,100],["guitar",6,62,26,9,100],["guitar",11,59,18,7,100],["guitar",11,62,26,7,100],["guitar",14,59,18,6,100],["guitar",14,62,26,6,100],["guitar",19,64,-18,0,100],["guitar",19,55,-12,0,100],["guitar",22,64,-18,11,100],["guitar",22,55,-12,11,100],["guitar",27,66,-21,2,100],["guitar",27,57,-17,2,100],["guitar",30,66,-21,2,100],["guitar",30,57,-17,2,100],["bass",0,43,-2,7,80],["bass",3,43,-2,30,80],["bass",6,50,-1,28,80],["bass",8,43,-2,35,80],["bass",11,43,-2,9,80],["bass",14,51,3,9,80],["bass",16,48,-5,1,80],["bass",19,48,-5,28,80],["bass",22,55,-5,30,80],["bass",24,38,2,6,80],["bass",27,38,2,35,80],["bass",30,45,4,39,80]],
[["bass",0,43,24,3,100],["bass",3,43,24,3,100],["bass",4,44,-47,11,100],["bass",6,51,1,9,100],["bass",8,45,17,2,100],["bass",11,45,17,2,100],["bass",12,45,17,2,100],["bass",14,52,-30,8,100],["bass",16,38,-23,10,100],["bass",19,38,-23,11,100],["bass",20,38,-23,3,100],["bass",22,45,17,5,100],["bass",24,43,24,4,100],["bass",27,43,24,5,100],["bass",28,43,24,1,100],["bass",30,50,52,0,100],["tenor",1,67,3,4,100],["tenor",3,71,20,11,100],["tenor",4,71,20,11,100],["tenor",6,67,3,6,100],["tenor",9,69,-19,7,100],["tenor",11,67,3,9,100],["tenor",12,72,-29,2,100],["tenor",14,76,21,5,100],["tenor",17,66,38,6,100],["tenor",19,69,-19,5,100],["tenor",20,69,-19,2,100],["tenor",22,66,38,1,100],["tenor",24,71,20,8,100],["tenor",25,67,3,3,100],["tenor",27,66,38,10,100],["tenor",28,67,3,11,100],["tenor",1,67,18,4,100],["tenor",3,71,-25,7,100],["tenor",4,72,-45,12,100],["tenor",6,68,37,3,100],["tenor",9,69,-44,5,100],["tenor",11,67,18,4,100],["tenor",12,72,-45,1,100],["tenor",14,76,-44,1,100],["tenor",17,66,19,3,100],["tenor",19,69,-44,11,100],["tenor",20,69,-44,0,100],["tenor",22,66,19,8,100],["tenor",24,71,-25,0,100],["tenor",25,67,18,11,100],["tenor",27,66,19,3,100],["tenor",28,67,18,9,100],["seconds",1,62,14,3,100],["seconds",3,67,23,3,100],["seconds",4,67,23,0,100],["seconds",6,62,14,0,100],["seconds",9,64,-28,3,100],["seconds",11,64,-28,0,100],["seconds",12,69,44,1,100],["seconds",14,72,-40,9,100],["seconds",17,60,27,1,100],["seconds",19,64,-28,6,100],["seconds",20,66,-9,11,100],["seconds",22,62,14,4,100],["seconds",24,67,23,5,100],["seconds",25,62,14,8,100],["seconds",27,62,14,9,100],["seconds",28,62,14,6,100],["guitar",2,59,18,11,100],["guitar",2,62,26,11,100],["guitar",6,60,-9,9,100],["guitar",6,63,29,9,100],["guitar",10,60,-9,3,100],["guitar",10,64,-18,3,100],["guitar",14,60,-9,6,100],["guitar",14,64,-18,6,100],["guitar",18,66,-21,4,100],["guitar",18,57,-17,4,100],["guitar",22,66,-21,11,100],["guitar",22,57,-17,11,100],["guitar",26,59,18,3,100],["guitar",26,62,26,3,100],["guitar",30,61,-27,2,100],["guitar",30,64,-18,2,100],["bass",0,43,-2,7,80],["bass",3,43,-2,30,80],["bass",4,43,-2,4,80],["bass",6,50,-1,28,80],["bass",8,45,4,35,80],["bass",11,45,4,9,80],["bass",12,45,4,1,80],["bass",14,52,-2,9,80],["bass",16,38,2,1,80],["bass",19,38,2,28,80],["bass",20,38,2,37,80],["bass",22,45,4,30,80],["bass",24,43,-2,6,80],["bass",27,43,-2,35,80],["bass",28,43,-2,11,80],["bass",30,50,-1,39,80]],
[["bass",0,43,24,3,100],["bass",3,43,24,3,100],["bass",4,44,-47,11,100],["bass",6,51,1,9,100],["bass",8,45,17,2,100],["bass",11,45,17,2,100],["bass",12,45,17,2,100],["bass",14,52,-30,8,100],["bass",16,38,-23,10,100],["bass",19,38,-23,11,100],["bass",20,38,-23,3,100],["bass",22,45,17,5,100],["bass",24,43,24,4,100],["bass",27,43,24,5,100],["bass",28,43,24,1,100],["bass",30,50,52,0,100],["tenor",1,67,3,4,100],["tenor",3,71,20,11,100],["tenor",4,71,20,11,100],["tenor",6,67,3,6,100],["tenor",9,69,-19,7,100],["tenor",11,67,3,9,100],["tenor",12,72,-29,2,100],["tenor",14,76,21,5,100],["tenor",17,66,38,6,100],["tenor",19,69,-19,5,100],["tenor",20,69,-19,2,100],["tenor",22,66,38,1,100],["tenor",24,71,20,8,100],["tenor",25,67,3,3,100],["tenor",27,66,38,10,100],["tenor",28,67,3,11,100],["tenor",1,67,18,4,100],["tenor",3,71,-25,7,100],["tenor",4,72,-45,12,100],["tenor",6,68,37,3,100],["tenor",9,69,-44,5,100],["tenor",11,67,18,4,100],["tenor",12,72,-45,1,100],["tenor",14,76,-44,1,100],["tenor",17,66,19,3,100],["tenor",19,69,-44,11,100],["tenor",20,69,-44,0,100],["tenor",22,66,19,8,100],["tenor",24,71,-25,0,100],["tenor",25,67,18,11,100],["tenor",27,66,19,3,100],["tenor",28,67,18,9,100],["seconds",1,62,14,3,100],["seconds",3,67,23,3,100],["seconds",4,67,23,0,100],["seconds",6,62,14,0,100],["seconds",9,64,-28,3,100],["seconds",11,64,-28,0,100],["seconds",12,69,44,1,100],["seconds",14,72,-40,9,100],["seconds",17,60,27,1,100],["seconds",19,64,-28,6,100],["seconds",20,66,-9,11,100],["seconds",22,62,14,4,100],["seconds",24,67,23,5,100],["seconds",25,62,14,8,100],["seconds",27,62,14,9,100],["seconds",28,62,14,6,100],["guitar",2,59,18,11,100],["guitar",2,62,26,11,100],["guitar",6,60,-9,9,100],["guitar",6,63,29,9,100],["guitar",10,60,-9,3,100],["guitar",10,64,-18,3,100],["guitar",14,60,-9,6,100],["guitar",14,64,-18,6,100],["guitar",18,66,-21,4,100],["guitar",18,57,-17,4,100],["guitar",22,66,-21,11,100],["guitar",22,57,-17,11,100],["guitar",26,59,18,3,100],["guitar",26,62,26,3,100],["guitar",30,61,-27,2,100],["guitar",30,64,-18,2,100],["bass",0,43,-2,7,80],["bass",3,43,-2,30,80],["bass",4,43,-2,4,80],["bass",6,50,-1,28,80],["bass",8,45,4,35,80],["bass",11,45,4,9,80],["bass",12,45,4,1,80],["bass",14,52,-2,9,80],["bass",16,38,2,1,80],["bass",19,38,2,28,80],["bass",20,38,2,37,80],["bass",22,45,4,30,80],["bass",24,43,-2,6,80],["bass",27,43,-2,35,80],["bass",28,43,-2,11,80],["bass",30,50,-1,39,80]],
[["bass",0,48,-20,3,100],["bass",4,48,-20,11,100],["bass",6,55,-5,9,100],["bass",8,48,-20,2,100],["bass",12,48,-20,2,100],["bass",14,55,-5,8,100],["bass",16,38,-23,10,100],["bass",20,37,49,3,100],["bass",22,44,-47,5,100],["bass",24,43,24,4,100],["bass",28,43,24,1,100],["bass",30,50,52,0,100],["tenor",1,76,21,4,100],["tenor",3,78,0,11,100],["tenor",4,76,21,11,100],["tenor",6,79,-32,6,100],["tenor",8,76,21,8,100],["tenor",11,72,-29,9,100],["tenor",12,67,3,2,100],["tenor",14,67,3,5,100],["tenor",17,78,0,6,100],["tenor",19,79,-32,5,100],["tenor",20,78,0,2,100],["tenor",22,81,41,1,100],["tenor",24,79,-32,8,100],["tenor",25,74,11,3,100],["tenor",27,78,0,10,100],["tenor",28,83,-8,11,100],["tenor",1,76,-44,4,100],["tenor",3,78,18,7,100],["tenor",4,78,18,12,100],["tenor",6,81,-38,3,100],["tenor",8,75,15,2,100],["tenor",11,71,-25,4,100],["tenor",12,67,18,1,100],["tenor",14,67,18,1,100],["seconds",1,72,-40,3,100],["seconds",3,74,43,3,100],["seconds",4,72,-40,0,100],["seconds",6,76,3,0,100],["seconds",8,72,-40,8,100],["seconds",11,67,23,0,100],["seconds",12,64,-28,1,100],["seconds",14,64,-28,9,100],["seconds",17,74,43,1,100],["seconds",19,76,3,6,100],["seconds",20,74,43,11,100],["seconds",22,78,26,4,100],["seconds",24,74,43,5,100],["seconds",25,71,34,8,100],["seconds",27,74,43,9,100],["seconds",28,79,-31,6,100],["guitar",2,64,-18,11,100],["guitar",2,55,-12,11,100],["guitar",6,64,-18,9,100],["guitar",6,55,-12,9,100],["guitar",10,64,-18,3,100],["guitar",10,55,-12,3,100],["guitar",14,64,-18,6,100],["guitar",14,55,-12,6,100],["guitar",18,66,-21,4,100],["guitar",18,57,-17,4,100],["guitar",22,65,5,11,100],["guitar",22,56,-19,11,100],["guitar",26,59,18,3,100],["guitar",26,62,26,3,100],["guitar",30,60,-9,2,100],["guitar",30,63,29,2,100],["bass",0,48,-5,16,55],["bass",4,48,-5,8,55],["bass",6,55,-5,61,55],["bass",8,48,-5,78,55],["bass",12,48,-5,2,55],["bass",14,55,-5,20,55],["bass",16,38,2,3,55],["bass",20,38,2,81,55],["bass",22,45,4,66,55],["bass",24,43,-2,14,55],["bass",28,43,-2,24,55],["bass",30,50,-1,85,55]],
[["bass",0,48,-20,3,100],["bass",4,48,-20,11,100],["bass",6,55,-5,9,100],["bass",8,48,-20,2,100],["bass",12,48,-20,2,100],["bass",14,55,-5,8,100],["bass",16,38,-23,10,100],["bass",20,37,49,3,100],["bass",22,44,-47,5,100],["bass",24,43,24,4,100],["bass",28,43,24,1,100],["bass",30,50,52,0,100],["tenor",1,76,21,4,100],["tenor",3,78,0,11,100],["tenor",4,76,21,11,100],["tenor",6,79,-32,6,100],["tenor",8,76,21,8,100],["tenor",11,72,-29,9,100],["tenor",12,67,3,2,100],["tenor",14,67,3,5,100],["tenor",17,78,0,6,100],["tenor",19,79,-32,5,100],["tenor",20,78,0,2,100],["tenor",22,81,41,1,100],["tenor",24,79,-32,8,100],["tenor",25,74,11,3,100],["tenor",27,78,0,10,100],["tenor",28,83,-8,11,100],["tenor",1,76,-44,4,100],["tenor",3,78,18,7,100],["tenor",4,78,18,12,100],["tenor",6,81,-38,3,100],["tenor",8,75,15,2,100],["tenor",11,71,-25,4,100],["tenor",12,67,18,1,100],["tenor",14,67,18,1,100],["seconds",1,72,-40,3,100],["seconds",3,74,43,3,100],["seconds",4,72,-40,0,100],["seconds",6,76,3,0,100],["seconds",8,72,-40,8,100],["seconds",11,67,23,0,100],["seconds",12,64,-28,1,100],["seconds",14,64,-28,9,100],["seconds",17,74,43,1,100],["seconds",19,76,3,6,100],["seconds",20,74,43,11,100],["seconds",22,78,26,4,100],["seconds",24,74,43,5,100],["seconds",25,71,34,8,100],["seconds",27,74,43,9,100],["seconds",28,79,-31,6,100],["guitar",2,64,-18,11,100],["guitar",2,55,-12,11,100],["guitar",6,64,-18,9,100],["guitar",6,55,-12,9,100],["guitar",10,64,-18,3,100],["guitar",10,55,-12,3,100],["guitar",14,64,-18,6,100],["guitar",14,55,-12,6,100],["guitar",18,66,-21,4,100],["guitar",18,57,-17,4,100],["guitar",22,65,5,11,100],["guitar",22,56,-19,11,100],["guitar",26,59,18,3,100],["guitar",26,62,26,3,100],["guitar",30,60,-9,2,100],["guitar",30,63,29,2,100],["bass",0,48,-5,16,55],["bass",4,48,-5,8,55],["bass",6,55,-5,61,55],["bass",8,48,-5,78,55],["bass",12,48,-5,2,55],["bass",14,55,-5,20,55],["bass",16,38,2,3,55],["bass",20,38,2,81,55],["bass",22,45,4,66,55],["bass",24,43,-2,14,55],["bass",28,43,-2,24,55],["bass",30,50,-1,85,55]],
[["bass",0,43,24,3,100],["bass",4,43,24,11,100],["bass",6,50,52,9,100],["bass",8,38,-23,2,100],["bass",12,40,6,2,100],["bass",14,47,-27,8,100],["bass",16,48,-20,10,100],["bass",20,48,-20,3,100],["bass",22,55,-5,5,100],["bass",24,43,24,4,100],["bass",28,43,24,1,100],["bass",30,50,52,0,100],["tenor",0,71,20,10,100],["tenor",1,74,11,4,100],["tenor",3,71,20,11,100],["tenor",4,74,11,11,100],["tenor",6,74,11,6,100],["tenor",8,69,-19,8,100],["tenor",9,66,38,7,100],["tenor",11,69,-19,9,100],["tenor",12,76,21,2,100],["tenor",14,76,21,5,100],["tenor",16,72,-29,3,100],["tenor",17,76,21,6,100],["tenor",19,72,-29,5,100],["tenor",20,74,11,2,100],["tenor",22,77,-43,1,100],["tenor",24,74,11,8,100],["tenor",27,74,11,10,100],["tenor",28,71,20,11,100],["tenor",0,71,-25,5,100],["tenor",1,74,-25,4,100],["tenor",3,71,-25,7,100],["tenor",4,74,-25,12,100],["tenor",6,74,-25,3,100],["tenor",8,69,-44,2,100],["tenor",9,66,19,5,100],["tenor",11,69,-44,4,100],["tenor",12,76,-44,1,100],["tenor",14,76,-44,1,100],["tenor",16,72,-45,9,100],["tenor",17,76,-44,3,100],["tenor",19,72,-45,11,100],["tenor",20,74,-25,0,100],["tenor",22,77,37,8,100],["tenor",24,74,-25,0,100],["tenor",27,74,-25,3,100],["tenor",28,71,-25,9,100],["seconds",0,67,23,0,100],["seconds",1,71,34,3,100],["seconds",3,67,23,3,100],["seconds",4,71,34,0,100],["seconds",6,71,34,0,100],["seconds",8,66,-9,8,100],["seconds",9,62,14,3,100],["seconds",11,66,-9,0,100],["seconds",12,71,34,1,100],["seconds",14,71,34,9,100],["seconds",16,67,23,2,100],["seconds",17,72,-40,1,100],["seconds",19,67,23,6,100],["seconds",20,70,31,11,100],["seconds",22,74,43,4,100],["seconds",24,71,34,5,100],["seconds",27,71,34,9,100],["seconds",28,67,23,6,100],["guitar",2,59,18,11,100],["guitar",2,62,26,11,100],["guitar",6,59,18,9,100],["guitar",6,62,26,9,100],["guitar",10,66,-21,3,100],["guitar",10,57,-17,3,100],["guitar",14,67,22,6,100],["guitar",14,58,-4,6,100],["guitar",18,64,-18,4,100],["guitar",18,55,-12,4,100],["guitar",22,64,-18,11,100],["guitar",22,55,-12,11,100]],
[["bass",0,43,24,3,100],["bass",4,43,24,11,100],["bass",6,50,52,9,100],["bass",8,38,-23,2,100],["bass",12,40,6,2,100],["bass",14,47,-27,8,100],["bass",16,48,-20,10,100],["bass",20,48,-20,3,100],["bass",22,55,-5,5,100],["bass",24,43,24,4,100],["bass",28,43,24,1,100],["bass",30,50,52,0,100],["tenor",0,71,20,10,100],["tenor",1,74,11,4,100],["tenor",3,71,20,11,100],["tenor",4,74,11,11,100],["tenor",6,74,11,6,100],["tenor",8,69,-19,8,100],["tenor",9,66,38,7,100],["tenor",11,69,-19,9,100],["tenor",12,76,21,2,100],["tenor",14,76,21,5,100],["tenor",16,72,-29,3,100],["tenor",17,76,21,6,100],["tenor",19,72,-29,5,100],["tenor",20,74,11,2,100],["tenor",22,77,-43,1,100],["tenor",24,74,11,8,100],["tenor",27,74,11,10,100],["tenor",28,71,20,11,100],["tenor",0,71,-25,5,100],["tenor",1,74,-25,4,100],["tenor",3,71,-25,7,100],["tenor",4,74,-25,12,100],["tenor",6,74,-25,3,100],["tenor",8,69,-44,2,100],["tenor",9,66,19,5,100],["tenor",11,69,-44,4,100],["tenor",12,76,-44,1,100],["tenor",14,76,-44,1,100],["tenor",16,72,-45,9,100],["tenor",17,76,-44,3,100],["tenor",19,72,-45,11,100],["tenor",20,74,-25,0,100],["tenor",22,77,37,8,100],["tenor",24,74,-25,0,100],["tenor",27,74,-25,3,100],["tenor",28,71,-25,9,100],["seconds",0,67,23,0,100],["seconds",1,71,34,3,100],["seconds",3,67,23,3,100],["seconds",4,71,34,0,100],["seconds",6,71,34,0,100],["seconds",8,66,-9,8,100],["seconds",9,62,14,3,100],["seconds",11,66,-9,0,100],["seconds",12,71,34,1,100],["seconds",14,71,34,9,100],["seconds",16,67,23,2,100],["seconds",17,72,-40,1,100],["seconds",19,67,23,6,100],["seconds",20,70,31,11,100],["seconds",22,74,43,4,100],["seconds",24,71,34,5,100],["seconds",27,71,34,9,100],["seconds",28,67,23,6,100],["guitar",2,59,18,11,100],["guitar",2,62,26,11,100],["guitar",6,59,18,9,100],["guitar",6,62,26,9,100],["guitar",10,66,-21,3,100],["guitar",10,57,-17,3,100],["guitar",14,67,22,6,100],["guitar",14,58,-4,6,100],["guitar",18,64,-18,4,100],["guitar",18,55,-12,4,100],["guitar",22,64,-18,11,100],["guitar",22,55,-12,11,100]]
]}
