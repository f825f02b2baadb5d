time,closet,switch,serial,port,link,uptime,in,out
2026-05-25T06:00:00Z,3-West,sw-3w,FOC1234,Gi1/0/1,up,6393600,6011316,31088658
2026-05-25T06:00:00Z,3-West,sw-3w,FOC1234,Gi1/0/2,down,6393600,0,0
2026-05-25T06:00:00Z,3-West,sw-3w,FOC1234,Gi1/0/3,down,6393600,0,0
2026-05-25T06:00:00Z,3-West,sw-3w,FOC1234,Gi1/0/4,down,6393600,3072,1536
