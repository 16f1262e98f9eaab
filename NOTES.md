# Notes

## Open questions
SPEC.md is a short brief, so these are decisions that the course's owner may want to change.
- **What is the score?** It's the balance time: how long the pole was within 200 mrad (about 11°)
  of upright while the student had the motor. Effort is shown beside it, and isn't subtracted.
- **Does the rig wait for the student?** No. It runs in real time, and the motor holds the last
  command, so delay and loss hurt as they would on a real rig.
- **Does a fall end the run?** No. The pole swings freely, and can be swung up again.
- **Who may see a trace?** Only its student. There's no view for an instructor.
- **Is the network trusted to keep a secret?** Yes. Tokens and keys travel unencrypted, so whoever
  can read a student's datagrams can act as that student.

## Rules that must always hold
1. My cart never leaves the rail, whatever I send, and even if I send nothing.
2. If my command would leave too little braking room, the cart brakes instead and I'm told, in the
   reply and in my trace. If it leaves enough, the guardian keeps out of it.
3. An old or repeated sequence number never drives my motor.
4. Time under the guardian's control never counts toward my score.
5. Nobody else can drive my rig, stop my run or read my traces.
6. A trace that I've been shown doesn't change, and a restart or a crash doesn't lose it.
