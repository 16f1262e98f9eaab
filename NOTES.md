# Notes

## Open questions
SPEC.md is a short brief, so these are decisions that the course's owner may want to change.
- **What is the score?** It's the balance time: how long the pole was within 200 mrad (about 11°)
  of upright while the student had the motor. Effort is shown beside it, and isn't subtracted.
- **Does the rig wait for the student?** No. It runs in real time, and the motor holds the last
  command, so delay and loss hurt as they would on a real rig.
- **Does a fall end the run?** No. The pole swings freely, and can be swung up again.
- **Who may see a trace?** Only its student. There's no view for an instructor.
- **Is the network trusted to keep a secret?** Yes. Tokens and keys travel unencrypted, so whoever
  can read a student's datagrams can act as that student.
- **What if the saved runs outgrow memory?** Then saves and requests fail for everyone, until the
  server is restarted with more. 500 students with 200 full runs each need about 1.1 GB, and a run
  that keeps calling the guardian takes ten times the usual room or more. Keeping fewer runs, or
  keeping them only on disk, would avoid that.
- **Does a student's data go when they leave the roster?** No. It stays under their name, and a
  later student who's given that name can read it. A new data folder for each class avoids that.
- **What if a copy of a START arrives after its run is over?** It sets up another run, and a START
  with other options gets BUSY until that one is stopped. That saves an empty trace, which counts
  toward the 200. Only a number in each START could tell a copy from a new request.

## Rules that must always hold
1. My cart never leaves the rail, whatever I send, and even if I send nothing.
2. If my command would leave too little braking room, the cart brakes instead and I'm told, in the
   reply and in my trace. If it leaves enough, the guardian keeps out of it.
3. An old or repeated sequence number never drives my motor.
4. Time under the guardian's control never counts toward my score.
5. Nobody else can drive my rig, stop my run or read my traces.
6. Once I've been told that a run has ended, or shown its trace, that trace doesn't change, and a
   restart or a crash doesn't lose it.

## Other rules
- A student has one run at a time. START with the same options as a run that hasn't had a command
  yet returns that run, and such a run waits for as long as it takes.
- A command that was replaced by braking has still used up its sequence number. Number 0 is stale.
- Of several new commands in one tick, the last one drives. So an intervention can last 0 ms.
- The guardian's time includes holding a stopped cart still, until a new command is applied.
- A pole that swings through upright scores for the ticks that it's there.
- A student's newest 200 runs are kept. That's the only way in which rule 6 lets a trace go.
- A shutdown ends and saves the runs in progress. A crash loses any run that isn't on disk yet, and
  its number is used again.
- While a student's finished run can't be saved, they can't start another.
- A student can be logged in from 8 addresses, and a ninth logs out the first. They all share the
  student's run and pace.
- A datagram that's too long or doesn't begin with a verb gets no reply. Nor does one whose refusal
  would be longer than itself, so that a forged sender can't be used to flood someone.
