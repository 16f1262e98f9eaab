# Notes

## Rules that must always hold
1. My cart never leaves the rail, whatever I send, and even if I send nothing.
2. If my command would leave too little braking room, the cart brakes instead and I'm told, in the
   reply and in my trace. If it leaves enough, the guardian keeps out of it.
3. An old or repeated sequence number never drives my motor.
4. Time under the guardian's control never counts toward my score.
5. Only instructors and I see my attempts and marks. Nobody else, even an instructor, can read my
   practice runs, drive my rig or stop my run.
6. What I've been told about a finished run is never lost, even in a restart or a crash. Once I've
   been shown its ending, its trace or a mark that it earned, the trace doesn't change and the mark
   never falls. STOP and DRIVE give the same ending until I set up another run. The only trace that
   ever goes is that of a practice run which is no longer among my newest 200 runs, counting attempts.
7. I get just the terms that I was given, whatever I send and across restarts. My run begins at
   exactly the position and speed that STARTED gave, and an attempt is on its task's terms. I never
   get more attempts than the task allows, or one begun after it closed.
8. I learn nothing about my pole on a task until that run has begun as an attempt.
9. My mark is the best balance time among my attempts. A sheet counts every attempt that its
   students had ended at that task when I asked for it, or it's refused.

## Other rules

**Runs**
- A student has one run at a time, and all of their logins share that run and their pace.
- A run waits for its first command for as long as it takes, and a START with the same options
  returns it. So two controllers that start together with the same options share a run, and neither
  gets BUSY.
- A copy of a START that arrives after its run is over sets up another. A START with other options
  gets BUSY until that one is stopped, which saves an empty practice run.
- A command that was replaced by braking has used up its sequence number. Number 0 never starts the
  clock.
- Of several new commands in one tick, the last one drives, so an intervention can last 0 ms. One
  can also begin at 0 ms, if the cart starts with only just enough room to stop.
- A fall doesn't end the run, and a pole that swings through upright scores for the ticks that it's
  there. Effort isn't subtracted from the score.
- A knock comes whoever has the motor. A run that ends at 5000 ms has had none, and a full one 11.
- A DRIVE for a run from before a restart has that run's delay and loss.
- Given 60 seconds or more, the example controller gives up and stops its run 5 seconds after its
  last reading says that time should be up, or after 65 seconds if it has had none.

**Saving**
- A shutdown ends and saves the runs in progress. A crash loses any run that isn't on disk yet, and
  its number is used again. So no later sheet counts an attempt that was lost that way.
- STOP waits up to a second for its run to be saved, and MARKS for the attempts that had ended, before
  it gets `ERR not_saved`. While a student's finished run can't be saved, they can't start another.
- While an ASSIGN or a CLOSE waits for the disk, a START or a first DRIVE on that task gets
  `ERR not_saved` too, so nobody begins an attempt meanwhile. The server keeps trying, and a crash
  before it succeeds forgets the request.

**Attempts and marks**
- An attempt begins when its first command reaches the rig. So a DRIVE that's still in the delay
  when the task closes gets `ERR closed`.
- An attempt only counts once it has ended. So while the last one is under way, START gets BUSY and
  not `ERR no_attempts`, and REVIEW gets `ERR no_run` until it's on disk.
- Each page of a sheet is a request of its own, so a later page can count later attempts.
- An instructor can review anyone's attempts, including another instructor's, and those of a student
  who has left the roster. Neither is on the sheet.

**Refusals**
- A student's CLOSE of an unknown task is `forbidden`, and not `no_task`.
- A datagram that's too long or doesn't begin with a verb gets no reply. Nor does one whose refusal
  would be longer than itself, so that a forged sender can't be used to flood someone.
