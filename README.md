# Remote Pendulum Lab

A UDP server that gives each student a simulated cart and pole to balance. So far, students can
log in, start a run and drive its cart.
