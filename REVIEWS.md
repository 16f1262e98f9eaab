# Reviews

Nothing below is still open. The bug is fixed, and so are the first review's questions 2 and 4 and
the second's 2 and 3. The owner has settled the rest as they stand.

## 2027-01-07, of 5fd6637

One small bug. No saved run or mark was lost or changed, nobody saw what wasn't theirs, and nothing
panicked.

### Bug
**After a restart, STOP and DRIVE deny that a student's latest run exists.**
- Input: bob sends `START`, `DRIVE 1 1 0` and `STOP 1`, and gets `ENDED run=1 why=stopped`. The
  server is restarted. He logs in again, and repeats `STOP 1`, as he would if that reply was lost.
- Right answer: `ENDED run=1 why=stopped` again, or `why=shutdown` if the restart ended the run.
  README.md keeps `no_run` for a run that you don't have or that isn't your latest, and lists
  `shutdown` among the endings that STOP reports.
- What it did: `ERR no_run`, and the same for DRIVE, while RUNS gave `SAVED first=1 last=1` and TRACE
  showed the run. Nothing is lost, but a controller that reconnects is told that its run is gone.
  The model in src/main.tests expects `no_run` here, so it and README.md disagree.

### For the owner to decide
Each of these was seen, and looks deliberate.
1. **A restart just after CLOSE takes away an attempt that's under way.** bob began one, the task
   was closed, and the server was shut down. He then had `used=0 best=0`, and `ERR closed` for a new
   START. His run was saved as practice, which no instructor may review.
2. **examples/balance.py stops a live attempt without a word.** With `60 task=lab1` running, a
   practice run from a second terminal ended it after 2 seconds, and it counted: `used=1 best=1980`.
3. **A ninth login cuts off the controller that's driving.** It gets `ERR bad_key` in the middle of
   its attempt. Each call of an example script logs in from a new port, so eight calls would do it.
4. **A student can choose their starting lean for free.** `DRIVE run 0 0` shows the lean without
   starting the clock, and STOP and START then draw another. Six draws, of 25 to 45 mrad, left
   `used=0`.
5. **A new student with an old one's name gets their traces, marks and used attempts,** as README.md
   warns.
6. **A CLOSE that got `ERR not_saved` is forgotten in a crash,** so the task is open afterward.

### What was tried
All on the built server.
- The edges of the options, including starts with just enough room and a little less, the largest
  numbers, and datagrams of 512 and 513 bytes. Seven launches matched a separate model of the cart,
  guardian and pole, sample for sample.
- 40 students with three sockets each, racing START, DRIVE and STOP among malformed requests,
  through seven shutdowns and a kill. Nobody got an extra attempt, and the traces that were read
  again hadn't changed.
- Another student's run, an instructor's REVIEW of practice, a STOP that overtakes a delayed first
  command, a CLOSE during an attempt, and an attempt that's older than the newest 200 runs.
- 19 odd rosters, such as a shared token, CR LF, a byte order mark, and names that differ by a space
  that can't be seen. IPv6 and wildcard addresses.
- Data files cut short, damaged and removed, a folder behind a link or replaced while in use, two
  servers on one folder, and a disk that refuses writes and then recovers. A damaged journal was
  refused. One that was cut by 20 bytes after a kill lost its last run, and the log warned of the cut.
- A full attempt at 200 commands a second, with 6,060 interventions. It was saved, could be
  reviewed, and read the same after a kill.
- 96,000 full runs, about what a class of 500 keeps. They took 1.2 GB of memory and 1.3 GB of disk,
  and a restart took 6 s. Replies paused by up to 0.4 s while 250 abandoned runs were ending each
  second, which is far more than such a class could keep up.

Not tried: running out of memory, and a real power cut.

### What's called proved
Five slips were made in a copy, and `stet prove` still passed: keeping 20 runs in place of 200,
swapping `open` and `closed` in TERMS, a CLOSE that does nothing, a TRACE that refuses saved runs,
and skipping the pole, knocks and samples while the guardian holds the cart. The tests failed on that
copy. README.md now says that those parts are only tested.

## 2027-01-07, a second review, of 490d17a

No new bug. The code hasn't changed since the review above, so its bug and its six questions stand.
This one looked where that one didn't, and didn't go over what's called proved.

### For the owner to decide
Each of these was seen. The first two follow from gaps that README.md or NOTES.md names.
1. **Running short of memory loses finished attempts, and can keep a task from closing.** With 7,500
   saved runs and `STET_MEMORY=112M`, 100 students each made a full attempt. Saves stopped at about
   three quarters of the limit, so 57 students got no mark. CLOSE and LOGIN then panicked and got no
   reply, and the task stayed open. README.md says to restart with more memory, but not that this
   drops those 57 attempts, as it did. The log warned beforehand, and the exit code was 1. With 1,000
   students driving in 48 MB, the shutdown itself panicked.
2. **A sheet leaves out an attempt that's waiting for the disk, and doesn't say so.** ann began an
   attempt, the task was closed, and then the disk's syncs began to fail. 90 seconds later, when
   README.md calls the marks final, `instructor.py … sheet` printed `ann,0,0,0` and exited with 0.
   Once the disk recovered, it printed `ann,1,800,1`.
3. **`balance.py … 60 task=…`, as README.md gives it, can't get full marks on a task with delay.** It
   stops the attempt early by half the delay. With `delay=40 loss=10`, a pole that never fell scored
   59980, and with `delay=500` the attempt lasted 59750 ms. With no delay it scored 60000.

### What was tried
All on the built server, apart from the last.
- Data written by builds of 4fa994c and d2ae68a, with over 200 runs, knocks, attempts and closed
  tasks. It was upgraded in one step and in two, after a shutdown and after a kill, and read the
  same. So did an upgrade that was killed at each of 14 points. Going back to an older build was
  refused whenever it would have lost something.
- Syncs that fail and then recover, and syncs of 3 and 12 seconds during a shutdown. Nothing that had
  been confirmed was lost, and an attempt that was cut off at 57 seconds wasn't counted.
- A shutdown with 5,000 attempts under way, which saved them all as practice in 2 seconds. SIGINT
  also saves. SIGHUP, which closing the terminal can send, is a crash.
- 244,000 short runs in a minute from 40 students. They left 8 MB of memory and 2 MB of disk in use,
  and RUNS gave the same after a kill.
- A full attempt with 6,090 interventions and 19-digit sequence numbers, which was saved and reviewed.
- Delays from 1 to 500 ms, which were right to within 2 ms, and kept bursts of commands in order.
- 2.9 million stray datagrams in 8 seconds, from up to 60,000 addresses. The server stayed under
  11 MB, though a student lost 30% of her commands meanwhile. Also a sender with port 0, and one with
  the server's own address.
- Names that differ only in case, in how an accent is encoded or in their 255th byte, and names with
  commas, quotes and `=`. Each had its own runs, and instructor.py listed and reviewed them rightly.
- Hashed tokens, roles such as 3 and 257, a roster behind a link or in Latin-1, odd `--data` paths,
  and a second server on the same port.
- Four days of uptime on the simulated clock, with a run waiting throughout, and then a power cut.

Not tried: a real power cut, and a change to the machine's clock.
