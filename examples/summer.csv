time,closet,switch,serial,port,link,uptime,in,out
2026-06-22T06:00:00Z,3-West,sw-3w,FOC1234,Gi1/0/1,up,8812800,8285868,42851934
2026-06-22T06:00:00Z,3-West,sw-3w,FOC1234,Gi1/0/2,disabled,8812800,0,0
2026-06-22T06:00:00Z,3-West,sw-3w,FOC1234,Gi1/0/3,down,8812800,0,0
2026-06-22T06:00:00Z,3-West,sw-3w,FOC1234,Gi1/0/4,down,8812800,4864,2432
2026-07-27T06:00:00Z,3-West,sw-3w,FOC1234,Gi1/0/1,up,11836800,11129058,57556029
2026-07-27T06:00:00Z,3-West,sw-3w,FOC1234,Gi1/0/2,disabled,11836800,0,0
2026-07-27T06:00:00Z,3-West,sw-3w,FOC1234,Gi1/0/3,down,11836800,0,0
2026-07-27T06:00:00Z,3-West,sw-3w,FOC1234,Gi1/0/4,down,11836800,7104,3552
