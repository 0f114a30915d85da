0:01:00  -- mains off, battery at 100%
0:01:10  -- mains on, battery at 99%
0:05:00  -- mains off, battery at 100%
0:10:40  stop games on tower
0:15:40  stop photos on nas
0:15:45  stop home-control on tower
0:15:45  stop dns on mini (it hangs)
0:15:50  stop database on tower
0:15:55  power off mini
0:15:55  start database on nas (it fails)
0:16:00  start dns on nas
0:16:20  start database on nas
0:16:25  start home-control on nas
0:16:30  power off tower
1:21:10  stop home-control on nas
1:21:35  stop database on nas
1:22:25  stop disks on nas
1:22:40  stop dns on nas
1:22:45  power off nas
1:30:00  -- mains on, battery at 0%
1:31:00  -- mains off, battery at 1%
1:31:10  -- mains on, battery at 1%
1:44:25  power on nas
1:44:25  power on tower
1:44:25  power on mini
1:44:30  start disks on nas
1:44:30  start dns on mini
1:44:30  start games on tower
1:44:35  start database on tower
1:44:35  start photos on nas
1:44:40  start home-control on tower
