time,closet,switch,serial,port,link,uptime,in,out
2026-01-05T06:00:00Z,3-West,sw-3w,FOC1234,Gi1/0/1,up,17280000,16246800,84023400
2026-01-05T06:00:00Z,3-West,sw-3w,FOC1234,Gi1/0/2,down,17280000,5120,9344
2026-01-05T06:00:00Z,3-West,sw-3w,FOC1234,Gi1/0/3,down,17280000,0,0
2026-01-05T06:00:00Z,3-West,sw-3w,FOC1234,Gi1/0/4,down,17280000,0,0
2026-02-02T06:00:00Z,3-West,sw-3w,FOC1234,Gi1/0/1,up,19699200,18521352,95786676
2026-02-02T06:00:00Z,3-West,sw-3w,FOC1234,Gi1/0/2,down,19699200,5120,9344
2026-02-02T06:00:00Z,3-West,sw-3w,FOC1234,Gi1/0/3,down,19699200,0,0
2026-02-02T06:00:00Z,3-West,sw-3w,FOC1234,Gi1/0/4,down,19699200,0,0
2026-03-02T06:00:00Z,3-West,sw-3w,FOC1234,Gi1/0/1,up,22118400,20795904,107549952
2026-03-02T06:00:00Z,3-West,sw-3w,FOC1234,Gi1/0/2,down,22118400,5120,9344
2026-03-02T06:00:00Z,3-West,sw-3w,FOC1234,Gi1/0/3,down,22118400,0,0
2026-03-02T06:00:00Z,3-West,sw-3w,FOC1234,Gi1/0/4,down,22118400,0,0
2026-03-30T06:00:00Z,3-West,sw-3w,FOC1234,Gi1/0/1,up,1555200,1462212,7562106
2026-03-30T06:00:00Z,3-West,sw-3w,FOC1234,Gi1/0/2,down,1555200,0,0
2026-03-30T06:00:00Z,3-West,sw-3w,FOC1234,Gi1/0/3,down,1555200,0,0
2026-03-30T06:00:00Z,3-West,sw-3w,FOC1234,Gi1/0/4,down,1555200,0,0
2026-04-27T06:00:00Z,3-West,sw-3w,FOC1234,Gi1/0/1,up,3974400,3736764,19325382
2026-04-27T06:00:00Z,3-West,sw-3w,FOC1234,Gi1/0/2,down,3974400,0,0
2026-04-27T06:00:00Z,3-West,sw-3w,FOC1234,Gi1/0/3,down,3974400,0,0
2026-04-27T06:00:00Z,3-West,sw-3w,FOC1234,Gi1/0/4,down,3974400,1280,640
