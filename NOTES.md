# Notes

## Open questions
None.

## Rules that must always hold
1. My cart never leaves the rail, whatever I send, and even if I send nothing.
2. If my command would leave too little braking room, the cart brakes instead and I'm told, in the
   reply and in my trace. If it leaves enough, the guardian keeps out of it.
3. An old or repeated sequence number never drives my motor.
4. Time under the guardian's control never counts toward my score.
5. Only instructors and I see my attempts and marks. Nobody else, even an instructor, can read my
   practice runs, drive my rig or stop my run.
6. Once I've been told that a run has ended, or shown its trace, that trace doesn't change, and a
   restart or a crash doesn't lose it.
7. I never get more attempts than the task allows, or one on other terms, or one begun after it
   closed, whatever I send and across restarts.
8. My mark is the best balance time among my attempts. Once shown, it never falls, and its trace is
   never lost.
9. My run begins at exactly the position and speed that STARTED gave, and my attempt at its task's.
10. I learn nothing about my pole on a task until that run has begun as an attempt.
11. A sheet counts every attempt that its students had ended at that task when I asked for it, or
    it's refused.
12. If I've been told that my latest run has ended, STOP and DRIVE say the same after any restart,
    until I set up another.

## Other rules
- A student has one run at a time. START with the same options as a run that hasn't had a command
  yet returns that run, and such a run waits for as long as it takes. So two controllers that start
  together with the same options share a run, and neither gets BUSY.
- A copy of a START that arrives after its run is over sets up another. A START with other options
  gets BUSY until that one is stopped, which saves an empty practice run.
- A command that was replaced by braking has still used up its sequence number. Number 0 never
  starts the clock.
- A run on a task that was stopped before it began answers number 0 with ENDED, like any other DRIVE.
- A start may leave only just enough room to stop. Then even the first command can be replaced by
  braking, in an intervention at 0 ms.
- The cart starts at the very mm that was asked for, but readings are still rounded. So
  `position=-602` reads -600.
- Of several new commands in one tick, the last one drives. So an intervention can last 0 ms.
- The guardian's time includes holding a stopped cart still, until a new command is applied.
- A fall doesn't end the run, and a pole that swings through upright scores for the ticks that it's
  there. Effort isn't subtracted from the score.
- A knock comes whoever has the motor. A run that ends at 5000 ms has had none, and a full one 11.
- A practice run is kept while it's among the student's newest 200 runs, counting attempts. That's
  the only way in which rule 6 lets a trace go.
- A shutdown ends and saves the runs in progress. A crash loses any run that isn't on disk yet, and
  its number is used again. So no later sheet counts an attempt that was lost that way.
- A DRIVE for a run that has ended still has that run's delay and loss, even after a restart.
- While a student's finished run can't be saved, they can't start another.
- MARKS waits up to a second for the attempts that had ended, as STOP does for its run, and then gets
  `ERR not_saved`. Each page is a request of its own, so a later page can count later attempts.
- An attempt only counts once it has ended. So while the last one is under way, START gets BUSY and
  not `ERR no_attempts`, and REVIEW gets `ERR no_run` until it's on disk.
- An attempt begins when its first command reaches the rig. A DRIVE that's still in the delay when
  the task closes gets `ERR closed`, and one that the link drops gets no reply, as ever.
- While an ASSIGN or a CLOSE waits for the disk, a START or a first DRIVE on that task gets
  `ERR not_saved` too, so nobody begins an attempt meanwhile. The server keeps trying, and a crash
  before it succeeds forgets the request.
- An instructor can review anyone's attempts, including another instructor's, and those of a student
  who has left the roster. Neither is on the sheet.
- A student's CLOSE of an unknown task is `forbidden`, and not `no_task`.
- An attempt that scores 0 is still named on the sheet, as in `used=1 best=0 run=7`.
- Given 60 seconds or more, the example controller gives up and stops its run 5 seconds after its
  last reading says that time should be up, or after 65 seconds if it has had none.
- All of a student's logins share their run and their pace.
- A datagram that's too long or doesn't begin with a verb gets no reply. Nor does one whose refusal
  would be longer than itself, so that a forged sender can't be used to flood someone.
