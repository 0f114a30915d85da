0:01:00  -- mains off, battery at 100%
0:01:10  -- mains on, battery at 99%
0:05:00  -- mains off, battery at 100%
0:10:40  stop games on tower (it hangs)
0:15:40  stop photos on nas
0:15:45  stop home-control on tower
0:15:45  stop dns on mini
0:15:50  stop database on tower
0:15:50  power off mini
0:15:50  start dns on nas
0:15:55  power off tower
0:15:55  start database on nas
0:16:00  start home-control on nas
1:22:40  stop home-control on nas
1:23:05  stop database on nas
1:23:55  stop disks on nas
1:24:10  stop dns on nas
1:24:15  power off nas
1:30:00  -- mains on, battery at 0%
1:31:00  -- mains off, battery at 2%
1:31:10  -- mains on, battery at 2%
1:44:10  power on nas
1:44:10  power on tower
1:44:10  power on mini
1:44:15  start disks on nas
1:44:15  start dns on mini
1:44:15  start games on tower
1:44:20  start database on tower
1:44:20  start photos on nas
1:44:25  start home-control on tower
