# Remote Pendulum Lab

A UDP server that gives each student of a control course a simulated cart and pole to balance.
A student's controller sends motor commands and gets coarse readings back, through extra delay and
loss if they ask for it. A guardian brakes the cart at the last moment at which it can still stop on
the rail. Afterward the student fetches a trace of their balance time, effort and interventions.

## Running it

    stet build
    token=$(python3 -c 'import secrets; print(secrets.token_hex(16))')
    echo "ann 0 $token" > roster
    tmp/main --listen 127.0.0.1:7000 --roster roster --data data &
    sleep 1
    examples/balance.py 127.0.0.1:7000 $token 5 delay=40 loss=10

The roster is an ordinary file with a line `NAME 0 TOKEN` for each student, and is read at startup.
Runs are filed by name, so the server won't start if a name is on two lines. The 0 is a role, which
the lab doesn't use. Give each student a random token. Nothing is encrypted.
examples/balance.py is a small controller that students can start from.

One core kept up with 500 students sending 50 commands a second, in 70 MB. It saturated at about
45,000 commands a second, and beyond that datagrams are late or dropped. Saved runs are also held
in memory, at about 11 KB for a typical full minute.

## The rig

The rail runs 1200 mm each way from the middle. The pole is 1 m long, swings freely, and starts 20
to 50 mrad from upright. A command, or *push*, is the cart's acceleration, from -10000 to 10000
mm/s². The motor holds it until the next one. A positive angle leans the way that a positive push
goes. Readings are rounded to 5 mm and 5 mrad.

A run starts at its first command, goes on in real time in ticks of 10 ms, and lasts a minute.

The guardian looks ahead at each command and each tick. If one more tick of the push would leave
too little room to stop, it brakes at 10000 mm/s² instead. It keeps the motor until a new command
leaves enough room.

The score is the **balance time**: how long the pole was within 200 mrad of upright while the
student had the motor. **Effort** is the integral of the size of the student's push, in mm/s.

## The protocol

A request is one datagram of words, of up to 512 bytes, and so is a reply, of up to 1200. Numbers
are whole, and times are in ms. If no reply comes, any request can safely be sent again.

| Request | Reply |
|-|-|
| `LOGIN token` | `WELCOME key`. The key works only from the address and port that asked for it. |
| `START key [delay=MS] [loss=PERCENT]` | `STARTED run=1 delay=40 loss=10`, or `BUSY run=1` if that run has to end first |
| `DRIVE key run seq push` | `READING run=1 seq=7 command=applied t=120 position=-15 angle=35 interventions=0`, or `ENDED …` |
| `STOP key run` | `ENDED run=1 why=stopped`. A run can also end by `time_up` or `shutdown`. |
| `RUNS key` | `SAVED first=1 last=4`, or `SAVED none` |
| `TRACE key run [from]` | `PAGE run=1 from=0 next=30 lines=1203` and some lines, or `BUSY run=1` until the run ends |

Number a run's commands upward from 1. In a reading, `command` is `applied`, `braking` if the
guardian replaced it, or `stale` if its number wasn't the highest yet and it was ignored.
`interventions` counts the takeovers so far, including those that came between two commands.
`ENDED` is only sent once the run is on disk, whichever request it answers.

`delay` (0 to 500) is added to each DRIVE's round trip, half each way. `loss` (0 to 100) is the
chance that a DRIVE is dropped, and again that its reply is. Other requests aren't affected.

To fetch a whole trace, ask again from `next` until that reaches `lines`. It has a summary, every
intervention, and a sample for each 50 ms, which is `t position angle push driver`:

    summary why=stopped ms=400 balance_ms=190 guardian_ms=60 effort=3400 interventions=1 delay=40 loss=5
    intervention t=340 ms=60 seq=3 push=10000 replaced=1
    sample 50 15 -15 10000 student
    …
    sample 400 780 -875 -10000 guardian

An intervention names the command that would have left too little room, and counts the commands
that were answered with `braking`.

A refusal is `ERR` and one of these words:

| Word | Meaning |
|-|-|
| `syntax` | The request isn't well formed, or a number is out of range. |
| `bad_token` | The token isn't on the roster. |
| `bad_key` | Log in again. The address has changed, or the server has restarted. |
| `no_run` | You have no such run. For DRIVE and STOP, it isn't your latest. |
| `slow_down` | You've sent over 200 requests a second, or too many wrong tokens. |
| `not_saved` | The run has ended, but the disk hasn't taken it yet. Try again. |

## What's proved and what's tested

Each of these is proved for any requests at any times. None of them promises that a reply is sent,
or that a request doesn't panic, so that's only tested.

**The rig**
- The cart is always on the rail, and can always stop on it.
- A new command is replaced by braking exactly when one tick of it would leave too little room to
  stop. A held command is cut off by the same test.
- A command whose sequence number isn't higher than all the run's earlier ones changes nothing. In
  each tick the motor either brakes or obeys the command with the highest number.
- The pole feels what the motor did, so it feels the braking and not the command that was replaced.
  How it then swings, and when it counts as balanced, is only tested.

**The trace**
- Each takeover adds an intervention, with its start and the command that caused it. That one then
  counts the guardian's ticks and the commands that were replaced.
- A tick under the guardian adds nothing to the score or the effort, and any other tick scores if
  the pole is balanced. The score plus the lengths of the interventions is never more than the
  length of the run.
- A run has a tick for every 10 ms from its first command until it ends, for up to a minute. That a
  shutdown ends every student's run, and at the right time, is only tested.

**What a student reads**
- The text of a READING has the command's own number and its real verdict, even if it's stale. It
  has the time, the count of interventions, and the position and angle to the nearest 5, as they
  stand when the command reaches the rig. Turning the angle into whole mrad is only tested.
- The text of a PAGE has the saved run's lines in order, and at least one if any are left. So its
  summary gives the score that was recorded, and it lists every intervention. What goes into a
  sample, and that a page fits in 1,200 bytes, is only tested.
- A command crosses the run's link once before it reaches the rig, and its reply crosses once, though
  a refusal may come straight back. How often the link drops one, and how long it takes, is only
  tested.

**Keeping students apart**
- A request is only carried out for the student who owns its key, and only from the address that
  the key was given to. Its reply goes only to its sender. Reading the request's words, finding
  whose token it is, that no two students share a name, and that each key is new and can't be
  guessed, aren't proved.
- Starting, driving or stopping a run changes no other student's run. What the lab answers or
  refuses for a student doesn't depend on anyone else's latest run. src/privacy.stet proves that of
  the methods that it lists, so a new one has to be added there.
- A request only looks up its own student's saved runs. That the whole server, with its saver and
  its restarts, answers each student as if they were alone is only tested, against a model. That
  leaves out how long a reply takes, and `not_saved`, since all students share one disk.

**Saved runs**
- A finished run is passed to the store unchanged, under its own student and number. A START can't
  replace a run that isn't marked as saved, and the saver only marks one that the store has accepted.
- No request is answered with ENDED until the run is marked as saved.
- A saved run never changes, and is only removed when the student has a run numbered 200 higher.
  This is also checked at run time, before every save.
- These take the store's word for what it does. That a run is on disk before it's confirmed or
  shown, and that it survives crashes and a bad disk, is only tested. So is giving each run a new
  number, without which it would be taken for a repeat and dropped.

The rest is only tested. That includes parsing, the text of the other replies, which way the pole
starts leaning, and the limits on pace and logins. The scripts in test/ run the built server with
the example controller and a class of 300.

## The code

- **cart, pole, rig, trace** and **run** are the simulation, which never waits.
- **protocol** and **pages** read and write the text.
- **server** receives datagrams and checks the **roster** and **sessions**, and **actions** carries
  out each request, over a **link** if it's a motor command.
- **lab** holds each student's latest run, and **saving** moves finished ones to the **archive**.
  **privacy** is a proof about the lab, and never runs.
