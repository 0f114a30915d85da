# Reviews

## 2027-01-07, at 1ca03a2
There are three bugs, all in where and when services run. None breaks a proved rule.

### What was tried
All of it went through the C build, from a caller that isn't committed.
- 324,000 random runs that mix outages, flickers, crashes, dead machines, hung commands, holds and odd censuses. Each
  was left to settle, and checked for lost services, needless stops, empty machines left on and everything going home.
- 265,000 runs on three rules: gathering around holds (against a search of every placement), a hold stopping nothing
  else, and the place that a barred service takes. All passed.
- 84,000 runs with zeros, the largest amounts, repeated needs, jumps of the clock and wild ids. Nothing panicked.
- Large clusters, with every service free to go anywhere, a dead machine and a third of the services crashed. The slowest
  step took under 1 ms for 3 machines and 100 services, 0.16 s for 30 and 600, and 11 s for 60 and 2,000.

### The closet in the cases below
Tower has 120 W and 16,000 MB, and nas 40 W and 4,000 MB. They boot in 60 s and halt in 20 s. Services have 1,000 MB,
and start and stop in 10 s. Database and app are essential, live on tower and can move to nas, and app needs database.
Games is optional, lives on tower and can't move. The census finds both machines on and every service at home, and the
daemon is outside the cluster.

The policy has `poll_time` 5, `margin` 60, `ride_through` 30, `shed_ahead` 1200, `gather_ahead` 900, `steady_time` 120,
`other_watts` 0, `retries` 1, `retry_wait` 20, `forget_time` 600 and `fallback_time` 100. Readings come every 5 s from 0,
and give 90,000 mWh and 160 W. A call "at 200" comes just after that reading, and orders are confirmed at once.

### Bugs
**1. At a restart, an optional service takes the only room that a barred essential one could use.**
- Input: games has 3,500 MB and lives on nas, and `forget_time` is 3600. Readings are on battery, and on mains from 2100.
  Database is reported down at 200, and so is its start at 225, which bars it from tower. It runs on nas from 715,
  once games has been shed, and everything is off by 1930. Both machines are powered on at 2220.
- Right answer: database starts on nas at 2225 and app follows, while games waits. NOTES.md says that an essential service
  that's barred from its machine takes the first other one that's on, has room and isn't barred, and nas is on and
  empty. Nothing would have to stop. If tower fails to boot instead, the planner does give nas to database.
- What it did: games starts on nas at 2225. Database and app stay stopped on steady mains until the bar ends at 3830.
  With a `forget_time` of a day, they're down for most of that day.
- A release does it too, on mains with the same games and `forget_time` 600. Hold games at 100, bar database as above,
  hold database at 300, and release both at 400. Games starts at 405, and database not until 830.

**2. Gathering leaves the hungriest machine on and empty, for a service that can't start.**
- Input: there's no games. Disks and database are essential, live on nas and can't move, and database needs disks. The
  census finds those two stopped, and app running on nas, as it might if app had hung before the daemon restarted.
  Readings are on mains up to 120, and on battery from 125. At 120, app is told to stop and disks starts.
- Right answer: tower is powered off when gathering comes due, at 1120. Database can't start before the next restart, so
  nor can app, and rule 8 says that gathering leaves no more watts on than it has to. If the census finds app stopped,
  tower is powered off at 1120.
- What it did: tower stays on with nothing on it until 2020, drawing 120 of the cluster's 160 W.

**3. Storage that's released before it was told to stop is stopped anyway, if the census found it without a need.**
- Input: there's no games. Database needs disks, which is essential and lives on tower, and which the census finds
  stopped. Readings are on battery. Database is held at 10, app is told to stop at 15, and database is released at 15.
- Right answer: database runs on. NOTES.md says so, unless it was to stop for the plan or a move, or gathering came due,
  and none of those is so. It does run on if the census finds disks running, or if there's no hold.
- What it did: database is told to stop at 20, when nothing is held, and stays stopped for the rest of the outage.

### Known gaps that could hurt, for the owner to decide
README.md or NOTES.md names each of these, and each was seen in the closet above.

New with holds:
- **A short hold of storage on battery costs the whole outage.** With database held at 10 and released at 30, it and app
  stay stopped, and both machines are off at 1010. Its effect on app is the open question in NOTES.md.
- **A held service that hangs can call off gathering.** If games (3,500 MB, on nas) is held at 100 and its stop is never
  confirmed, nothing moves, and both machines stay on until 1925 or later, though nas only has the hung service.
- **Storage only waits for direct users.** If database needs disks, and at 200 database crashes and disks is held,
  disks and app are both told to stop at 205.

Older:
- **A gauge that's stuck but for its last digit is believed.** With readings that alternate between 10,000 mWh at 100 W
  and 10,001 mWh at 101 W, six minutes' worth, nas is still running database and app after two hours.
- **A start that hangs is never given up on.** If database's start on nas at 1020 is neither confirmed nor reported, tower
  is powered off at 1120, and app doesn't run again in that outage. Only the daemon can turn a timeout into a failure.
- **One low reading stops everything.** After one charge of 0 at 105, both machines are off by 115, though the next
  readings are back at 90,000 mWh.
- **Flickers can shed a full battery.** With 5 s on battery in every 105 s, each reading 10 mWh lower than the last,
  games is stopped at 2415, with over 99% of the charge left.

## 2027-01-07, second review, at 26ff5d1
There are three more bugs, all in where a service goes after a failure. None breaks a proved rule. The code hasn't
changed since the review above, so its bugs and gaps still stand.

### What was tried
That review mostly checked how runs end, so this one watched what happens on the way. All of it went through the C
build, from callers that aren't committed. The random runs had three machines, slow commands in half or more, and the
daemon inside the cluster in half.
- 30,000 runs made twice, with the services listed in another order and memory to spare. Six differed (see bug 2).
- 320,000 runs around a restart, most with an outage in the middle of it. They had crashes, dead machines and holds, and
  some had hung stops, partial censuses or a daemon's restart. Each reading was checked for a service left stopped
  beside free room (bug 3), one stopped for nothing (bug 1), and a machine left on for nothing.
- 400,000 runs on steady mains, looking for orders that never end. 55 had them, all with a hung stop (bug 1).
- A year of readings, failures and holds for each of four planners at once, each used on another thread than the one
  that made it, with its setup freed. They gave the same orders, in 2 MB. AddressSanitizer found nothing in a shorter run.
- The sample daemon, built from a release as README.md says, prints closet.txt.

The cases use the machines, policy and readings of the closet above, with the services that each lists, in that order.

### Bugs
**1. On steady mains, a healthy essential service is stopped and started for as long as another one hangs.**
- Input: all three services are essential. Database lives on tower and can move to nas. Dns has 2,000 MB, lives on nas
  and can move to tower. App has 2,000 MB, lives on nas, can't move and needs database. The census finds database and
  app on nas, and dns on tower. Readings are on mains. Database's stop at 125 is never confirmed. Dns goes home at 125,
  and is reported down once, at 200.
- Right answer: dns starts once more, on nas or on tower, and runs on. It has room on both, and nothing fails again.
  NOTES.md has a service go home only when there's room, and has moves wait while a hung service holds it.
- What it did: dns starts on tower at 205, is told to stop at 225, starts on tower at 230, is told to stop at 235, and so
  on. That's 8,619 stops in a day, and from 225 it never runs for more than 5 s. If app is listed before dns, dns starts
  on nas at 225, and there are no more orders.
- It needs no odd census. With all three found at home and `retries` 0, report dns down at 100 and 1000 and database at
  200, and never confirm database's stop at 810. The same loop begins at 1605.

**2. After gathering, a displaced service keeps the hungriest machine on, though it could run on one that's on anyway.**
- Input: there's a third machine, mini (20 W, 2,000 MB), which the daemon runs on. All three services are essential.
  Disks lives on nas and can't move. Dns lives on nas, and can move to tower or mini, in that order. Database lives on
  tower, can't move and needs disks. Readings are on battery, and gathering moves nothing. Nas is reported down at 1100.
- Right answer: dns starts on mini at 1105, and tower is powered off at 1110. NOTES.md says that after gathering it takes
  the machine that adds the least rated watts. Mini adds none, and tower adds 120, since database has lost its storage
  and stops for good at that same reading. If database is listed before dns, the planner does just that.
- What it did: dns starts on tower at 1105, and tower stays on for it alone until 1930. With a 90,000 mWh battery that
  drains at the machines' rated watts, dns is told to stop at 1900 instead of 7200, which is 88 minutes sooner.

**3. If an outage cuts a restart short, room is kept for a service that can't start, and an essential one stays down.**
- Input: all three services are essential. Disks lives on nas and can't move. So does backup, which has 3,000 MB and
  needs disks. Database lives on tower and can move to nas. The census finds disks and backup stopped. Readings are on
  mains up to 120, and on battery from 125. Tower is reported down at 115, and disks starts at 120.
- Right answer: database starts on nas at 125. Backup has to wait for a restart, so it can't use nas's free 3,000 MB in
  this outage. NOTES.md gives a service whose machine went down the first other one that has room, and README.md says
  that nothing that has a place stays stopped. If tower is reported down at 120 instead, database does start at 125.
- What it did: database stays stopped for 17 minutes, until gathering comes due at 1135. An unrelated failure also frees
  the room: if disks is reported down at 300, database starts at 305.

### More known gaps that could hurt, for the owner to decide
Each follows from a rule in NOTES.md, and each was seen.
- **Going home has no way back.** Games has 3,500 MB and lives on nas, `forget_time` is 3600, and mains is back from 1200.
  Database, which has been running well on nas, is sent home at 1330, and games takes its room at 1335. If database's
  starts on tower fail, it and app stay down on steady mains. It's next tried at 4965, and again only on tower.
- **Restarting the daemon in mid-move costs the rest of the outage.** On battery, a new planner made at 1015 finds database
  and app stopped, and they wait for a restart. With a draining battery, both machines are off at 1050, where app would
  have run until 4880. README.md only warns of a restart late in a shutdown.
- **A hang on the way home takes a second service down.** On mains, database is found on nas, and an essential dns
  (3,500 MB, which lives on nas and can move to tower) on tower. Both are told to stop at 120. If database hangs, dns
  stays stopped for as long as that lasts, though tower is on and empty.
