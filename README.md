# Remote Pendulum Lab

This lab is for an online control course, in which each student needs a pole to balance on a
motorized cart. It's a UDP server that simulates one for each of them. A student's controller sends
motor commands and gets coarse readings back, through extra delay and loss if they ask for it. A
guardian brakes the cart at the last moment at which it can still stop on the rail.

One try at balancing is a **run**, and afterward the student fetches its **trace**, which shows their
balance time, their effort and the guardian's interventions. An instructor can set a graded **task**,
review the students' **attempts** at it, and fetch a sheet of their marks.

## Making a run

Build the server, and start it with one student, ann, and one instructor, prof:

    $ stet build
    $ token=$(python3 -c 'import secrets; print(secrets.token_hex(16))')
    $ prof=$(python3 -c 'import secrets; print(secrets.token_hex(16))')
    $ printf 'ann 0 %s\nprof 1 %s\n' $token $prof > roster
    $ tmp/main --listen 127.0.0.1:7000 --roster roster --data data > server.log 2>&1 &
    $ sleep 1

The roster is an ordinary file with a line `NAME ROLE TOKEN` for each person, and is read at
startup. Role 1 is an instructor, and any other is a student. Runs are filed by name, so the server
won't start if a name is on two lines. Give each person a random token. Nothing is encrypted, so
whoever can read someone's datagrams can act as them.

examples/balance.py is a small controller that students can start from. Have it balance ann's pole
for 5 seconds, with 40 ms of delay and 10% loss. It then prints the run's trace:

    $ examples/balance.py 127.0.0.1:7000 $token 5 delay=40 loss=10 > tmp/trace
    $ head -n 3 tmp/trace
    summary why=stopped ms=4980 balance_ms=4980 guardian_ms=0 effort=1246 interventions=0 delay=40 loss=10
    sample 50 0 -25 0 student
    sample 100 0 -25 -550 student

Your times, effort and samples will differ, since the pole's first lean and the lost datagrams are
random. Here `balance_ms` equals `ms`, so the pole stayed up for the whole run.

Given 60 seconds or more, the controller drives until the run's time is up. If the student has
another run that hasn't ended, it names that run and exits with 1. Add `--stop-old` to its options to
have it stop that run instead, even if it's an attempt.

## Grading a task

examples/instructor.py does an instructor's part. With the server above, set a task that allows two
attempts, with 40 ms of delay and knocks to the pole of 800 mrad/s:

    $ examples/instructor.py 127.0.0.1:7000 $prof assign lab1 attempts=2 delay=40 knock=800
    TERMS task=lab1 state=open attempts=2 delay=40 loss=0 knock=800

A student makes an attempt by naming the task, and this one takes a minute. They can practice as
often as they like by giving `delay=40 knock=800` instead.

    $ examples/balance.py 127.0.0.1:7000 $token 60 task=lab1 > tmp/attempt

At the deadline, close the task and print the sheet as CSV. An attempt that's under way still
counts, so the marks are final a little over a minute after the close.

    $ examples/instructor.py 127.0.0.1:7000 $prof close lab1
    TERMS task=lab1 state=closed attempts=2 delay=40 loss=0 knock=800
    $ examples/instructor.py 127.0.0.1:7000 $prof sheet lab1
    student,used,best_ms,run
    ann,1,6080,2

So ann has used one attempt, and her mark is 6080 ms out of 60000. That number varies, but will be
near 6000, because the example controller can't take such knocks. Its pole falls after the first,
which comes at 5 seconds. If the disk can't take a finished attempt, the script prints no sheet and
exits with 1.

The last column is the run that earned the mark, and an instructor can read its trace. The times,
the effort and the count of interventions vary here too.

    $ examples/instructor.py 127.0.0.1:7000 $prof review ann 2 > tmp/review
    $ head -n 1 tmp/review
    summary why=time_up ms=60000 balance_ms=6080 guardian_ms=10640 effort=436977 interventions=64 delay=40 loss=0 knock=800 task=lab1 attempt=1

When you've finished, stop the server:

    $ kill $!

## Before you run a class

- **Use a new data folder for each class.** Data stays under its student's name when they leave the
  roster, so a later student with that name would get their traces, marks and used attempts. A folder
  from an older version of the server still opens, but that version can't open it again afterward.
- **Near the end of the rail, luck can decide a mark.** The pole's first lean is random, and there may
  be no room to catch one that leans toward the end. At `position=1150 delay=40`, 10 of the example
  controller's 20 runs fell at once. So try a task's terms several times before you set it.
- **A ninth login cuts off the first,** even if that one is driving an attempt. A person can be logged
  in from 8 addresses, and each call of an example script logs in from a new one.
- **Don't restart the server in the minute after you close a task.** That takes away any attempt
  that's under way, with no retake.
- **Leave the server memory to spare.** If the saved runs outgrow it, saves and requests fail for
  everyone until the server is restarted with more, and that restart loses the finished attempts that
  it couldn't save.

Saved runs are all held in memory, at about 11 KB for a typical full minute. Each student keeps their
newest 200 runs and every attempt, so allow 2.2 MB a student, and 11 KB for each attempt that the
tasks give them. For a class of 500, that's 1.1 GB, and 55 MB more for each task of 10 attempts. A
run that keeps calling the guardian takes ten times the usual room or more.

One core kept up with 500 students sending 50 commands a second, in 70 MB. It saturated at about
45,000 commands a second, and beyond that datagrams are late or dropped.

## The rig

The rail runs 1200 mm each way from the middle. The pole is 1 m long, swings freely, and starts 20
to 50 mrad from upright. A command, or *push*, is the cart's acceleration, from -10000 to 10000
mm/s². The motor holds it until the next one. A positive angle leans the way that a positive push
goes. Readings are rounded to 5 mm and 5 mrad.

With θ as the pole's angle from upright in radians, and a as the cart's acceleration in m/s²:

    θ'' = (g sin θ − a cos θ) / l − b θ'

Here g is 9.81 m/s², l is 1 m, and b, the hinge's friction, is 0.05 per second. The pole doesn't
affect the cart. Each tick updates the spin θ' first, and then the angle from the new spin.

A run starts at its first command, goes on in real time in ticks of 10 ms, and lasts a minute.

The cart begins at rest in the middle, unless the run has `position=P` or `speed=V`. It then waits
P mm from the middle until the first command, and is rolling at V mm/s from that moment. Both are
positive in the way that a positive push goes. That costs no effort, and the pole doesn't feel it.
Readings and samples are still measured from the middle.

**The cart has to begin with room to stop,** or even the guardian couldn't keep it on the rail. It
needs 45 mm ahead of it at 1000 mm/s, 190 mm at 2000 and 435 mm at 3000. So any speed will do within
765 mm of the middle, but `position=766 speed=3000` is refused.

With `knock=K`, the pole's spin changes by K mrad/s just before the tick that begins at 5000 ms, and
every 5000 ms after. Each knock goes one way or the other at random. The cart isn't touched.

The guardian looks ahead at each command and each tick. If one more tick of the push would leave
too little room to stop, it brakes at 10000 mm/s² instead. It keeps the motor until a new command
leaves enough room.

The score is the **balance time**: how long the pole was within 200 mrad of upright while the
student had the motor. **Effort** is the integral of the size of the student's push, in mm/s.

## The protocol

A request is one datagram of words, of up to 512 bytes, and so is a reply, of up to 1200. Numbers
are whole, and times are in ms. If no reply comes, any request can safely be sent again.

| Request | Reply |
|-|-|
| `LOGIN token` | `WELCOME key`. The key works only from the address and port that asked for it. |
| `START key [delay=MS] [loss=PERCENT] [knock=K] [position=P] [speed=V]` | `STARTED run=1 delay=40 loss=10`, or `BUSY run=1` if that run has to end first |
| `START key task=name` | `STARTED run=1 delay=40 loss=0 knock=800 task=lab1`, or `BUSY run=1` |
| `DRIVE key run seq push` | `READING run=1 seq=7 command=applied t=120 position=-15 angle=35 interventions=0`, or `ENDED …` |
| `STOP key run` | `ENDED run=1 why=stopped`. A run can also end by `time_up` or `shutdown`. |
| `RUNS key` | `SAVED first=1 last=4`, which spans the newest 200 runs at most, or `SAVED none` |
| `TRACE key run [from]` | `PAGE run=1 from=0 next=30 lines=1203` and some lines, or `BUSY run=1` until the run ends |
| `TASK key name` | `TERMS task=lab1 state=open attempts=2 delay=40 loss=0 knock=800` |
| `MARKS key name [from]` | `SHEET task=lab1 from=0 next=3 lines=3` and some lines |
| `ASSIGN key name attempts=N [delay=MS] [loss=PERCENT] [knock=K] [position=P] [speed=V]` | `TERMS …`. For instructors. |
| `CLOSE key name` | `TERMS …`, with `state=closed`. For instructors. |
| `REVIEW key student run [from]` | The same as that student's TRACE, if the run is an attempt. For instructors. |

Number a run's commands upward from 1. In a reading, `command` is `applied`, `braking` if the
guardian replaced it, or `stale` if its number wasn't the highest yet and it was ignored.
`interventions` counts the takeovers so far, including those that came between two commands.
`ENDED` is only sent once the run is on disk, whichever request it answers. After a restart, your
latest run is the newest one that was saved, and STOP and DRIVE give its ending until you set up
another.

`delay` (0 to 500) is added to each DRIVE's round trip, half each way. `loss` (0 to 100) is the
chance that a DRIVE is dropped, and again that its reply is. Other requests aren't affected. `knock`
is 0 to 2000, `position` is -1200 to 1200, and `speed` is -3000 to 3000. Options come in any order,
and all five are 0 by default. STARTED and the summary add each of the last three that isn't 0, and
TERMS does so for the last two:

    STARTED run=7 delay=0 loss=0 knock=800 position=-900 speed=300 task=lab2

To fetch a whole trace, ask again from `next` until that reaches `lines`. It has a summary, every
intervention, every knock, and a sample for each 50 ms, which is `t position angle push driver`:

    summary why=stopped ms=400 balance_ms=190 guardian_ms=60 effort=3400 interventions=1 delay=40 loss=5
    intervention t=340 ms=60 seq=3 push=10000 replaced=1
    sample 50 15 -15 10000 student
    …
    sample 400 780 -875 -10000 guardian

An intervention names the command that would have left too little room, and counts the commands
that were answered with `braking`. A knock's line is like `knock t=5000 spin=-800`.

**Tasks.** A name is 1 to 20 characters from a-z, 0-9 and hyphen, and N is 1 to 10. Terms never
change, though repeating them is harmless, and CLOSE is for good. TERMS is only sent once it's on
disk.

**Attempts.** `task=name` has to be the only option of its START. It's refused with `closed`, or
else `no_attempts`, ahead of BUSY. The run is an attempt if a command starts its clock and it ends
by STOP or `time_up`, and its summary then ends like `task=lab1 attempt=1`. Any other run is
practice, so a repeated START, a shutdown or a crash costs no attempt. An attempt that's under way
at CLOSE finishes and counts, and a run that's still waiting gets `ERR closed` for each DRIVE.
Attempts are kept for good, and TRACE finds them even when RUNS no longer spans them.

A run on a task gives no reading until its attempt has begun, so nobody can choose their pole's lean.
While it waits, a DRIVE numbered 0 changes nothing and gets `ERR not_begun`, unless the task has
closed.

**Marks.** The sheet is paged like a trace. An instructor gets a line for each student on the
roster, in byte order of name, and a student gets only their own. Instructors can try a task, but
have no line.

    mark ann used=2 best=41200 run=7

`best` is the highest balance time among the student's saved attempts, and `run` is the earliest one
to get it. With no attempts, all three numbers are 0.

A sheet counts every attempt that its students had ended at that task when it was asked for, even
one whose time ran out in silence. While one of those can't be saved, every page of the sheet gets
`ERR not_saved`. No other run holds it up.

A refusal is `ERR` and one of these words:

| Word | Meaning |
|-|-|
| `syntax` | The request isn't well formed, a number is out of range, or `position` and `speed` leave too little room to stop. |
| `bad_token` | The token isn't on the roster. |
| `bad_key` | Log in again. The address has changed, or the server has restarted. |
| `no_run` | You have no such run. For DRIVE and STOP, it isn't your latest. For REVIEW, it isn't a saved attempt. |
| `slow_down` | You've sent over 200 requests a second, or too many wrong tokens. |
| `not_saved` | The disk hasn't yet taken your finished run, an attempt that belongs on this sheet, or an ASSIGN or CLOSE of this task. Try again. |
| `forbidden` | Only an instructor may ask that. |
| `no_task` | No task has that name. |
| `taken` | A task has that name already, with other terms. |
| `closed` | The task has been closed. |
| `no_attempts` | You've had all the attempts that the task allows. |
| `not_begun` | A DRIVE numbered 0 came before your attempt had begun. Number your first command 1. |

## What's proved and what's tested

The three rules of SPEC.md are all proved, for any requests at any times.

| The rule | What's proved | What's only tested |
|-|-|-|
| A command that would leave too little braking room is replaced by braking, and reported. | A new command is replaced exactly when one tick of it would leave too little room, and both its reading and the trace say so. A held command is cut off by the same test. | That the reading is sent, and that the trace can be fetched. |
| An old or repeated sequence number never drives the motor. | Such a command changes nothing. In each tick, the motor either brakes or obeys the command with the highest number. | That the number is read rightly from the datagram. |
| Time under the guardian never counts toward the score. | A tick under the guardian adds nothing to the score or the effort, and any other tick scores if the pole is balanced. | How the pole swings, and when it counts as balanced. |

Every proof here has three limits:
- It says what's true of an answer, and not that you get one. It's only tested that a good request is
  carried out and answered, and isn't refused or lost to a panic.
- It begins once a request has been read. Reading its words and numbers is only tested.
- It trusts Stet's libraries, and *saved* means that Stet's store has accepted something. It's only
  tested that it's then on disk, and survives restarts, crashes and a bad disk.

### What else is proved

**The rig**
- The cart is always on the rail, and can always stop on it. A position and a speed that are in range
  are allowed as a start exactly when it could stop from there.
- A new run's cart has just that position and speed, with no effort spent and the pole at rest.
  Nothing moves until a command starts the clock, which then keeps real time for up to a minute.
- The pole feels what the motor did, so it feels the braking and not the command that was replaced.
- A run is set up with 11 knocks of the size asked for, or none if that's 0. A knock comes just before
  its tick, moves only the pole, and goes in the trace.
- Each takeover adds an intervention, with its start, its cause, its length and the count of commands
  that were replaced. The score plus those lengths is never more than the length of the run.
- A command crosses the run's link once before it reaches the rig, and its reply crosses once, though
  a refusal may come straight back.

**Replies**
- STARTED has the number and the options of the run that's waiting, even if the START was a repeat.
- A READING has the command's own number and its real verdict. It has the time, the interventions, and
  the position and angle to the nearest 5, as they stand when the command reaches the rig.
- A PAGE has the saved run's lines in order, and a SHEET has the marks in order. Each has at least one
  if any are left. So a trace gives the recorded score, and lists every intervention and knock.

**Privacy**
- A request is only carried out for the student who owns its key, and only from the address that the
  key was given to. Its reply goes only to its sender.
- Starting, driving or stopping a run changes no other student's run, and what it does to your own
  doesn't depend on theirs.
- A student's request only looks up their own saved runs and marks. An instructor's can also look up
  other people's attempts and marks, but never their practice runs. Only an instructor sets or closes
  a task.

**Saved runs**
- Until a run is saved, no START replaces it, and no request is answered with ENDED for it.
- A finished run is saved unchanged, under its own student and number, provided that the number is
  new. It then never changes. An attempt is never removed, and a practice run only goes to make room
  for a later run of the same student.
- For a student who hasn't set up a run since the server started, STOP and DRIVE never get `no_run`
  for their newest saved run, and an ENDED has the ending that was saved.

**Tasks and marks**
- A saved task's terms never change, and it never reopens or goes.
- A START on a task only sets up a run if the task was found open and the student was found to have
  an attempt left, and the run is on the task's terms.
- A run on a task gives no READING until a new command has begun its attempt. That command only
  reaches the rig if the task was found open after its delay. Until then, number 0 is refused and
  changes nothing.
- A run is saved as an attempt exactly if it was set up as one, had a new command, and wasn't ended by
  a shutdown. Its balance time is then added to its student's scores, which change in no other way.
- A mark is the best of those scores for the task, with the earliest run on a tie, so it never falls.
- A sheet is only read once every attempt that its students had ended at that task is saved, including
  one whose time ran out in silence.

### What's only tested

Anything that isn't listed above is only tested. These are the parts that could be taken for proved.

- **The rig.** The rig is simulated for every 10 ms of a run, so no knock or sample is skipped. A knock
  changes the spin by its size, and its direction and the pole's first lean can't be predicted. The
  link drops and delays as much as was asked. A shutdown ends every run, at the right time.
- **Replies.** The angle is turned rightly into whole mrad, a sample holds the right values, and a page
  fits in 1,200 bytes. A sheet has the right students, in the right order. TERMS and the other replies
  have the right text.
- **Privacy.** A token is matched to the right student and role, no two students share a name, and each
  key is new. The limits on pace and logins hold. Across saves and restarts, the whole server answers
  each student as if they were alone, though others can slow a reply or cause a `not_saved`. No proof
  or test shows that keys can't be guessed, but each is 16 random bytes.
- **Saved runs.** Each run gets a new number, without which it would be dropped as a repeat, along
  with its score. A student's newest 200 runs are kept.
- **Tasks and marks.** CLOSE closes its task, and none slips in between the check and an attempt's
  first command. Requests that arrive together can't win an extra attempt, and the limit and the terms
  are also checked on every save. A run that never began shows nothing of the pole in its trace, and
  `closed` comes ahead of `not_begun`. Nothing but an unsaved attempt holds up a sheet.

`stet prove` checks the proofs, and `stet test --scripts` runs these tests:
- Each .tests file in src/ tests the module beside it.
- The scenes in src/scenes/ run the whole server on a simulated network, disk and clock, with a file
  for each topic. Two of the files compare it with a model, across restarts.
- The scripts in test/ run the built server and the two examples. They include a class of 300 that
  drives at once, a sheet of 500, a disk that refuses writes, and data folders from two older versions.

slow/full_marks.py has the example controller make full attempts, and is run by hand.

## The code

- **cart, pole, rig, trace** and **run** are the simulation, which never waits. A run's
  **conditions** are its link, its knocks and its launch, which is the cart's starting position and
  speed. **grading** has the tasks, attempts and marks.
- **protocol** reads and writes the text. **trace_pages** and **sheet_pages** write the two long
  replies, and **paging** decides how much of one fits in a datagram.
- **server** receives datagrams and checks the **roster** and **sessions**, and **actions** carries
  out each request, over a **link** if it's a motor command. **promises** defines the terms for the
  claims that cover every request.
- **lab** holds each student's latest run, and **pending** holds changes to tasks. **saving** moves
  finished runs and those changes to the **archive**. **privacy** is a proof about the lab, and
  never runs. It covers the methods that it lists, so a new one has to be added there.
