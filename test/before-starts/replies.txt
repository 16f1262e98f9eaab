> ann TASK lab1
TERMS task=lab1 state=open attempts=2 delay=40 loss=0 knock=800
> ann TASK quiz
TERMS task=quiz state=closed attempts=1 delay=0 loss=0 knock=0
> ann MARKS lab1
SHEET task=lab1 from=0 next=1 lines=1
mark ann used=1 best=910 run=2
> prof MARKS lab1
SHEET task=lab1 from=0 next=2 lines=2
mark ann used=1 best=910 run=2
mark bob used=0 best=0 run=0
> ann RUNS
SAVED first=1 last=2
> ann TRACE 1
PAGE run=1 from=0 next=12 lines=12
summary why=stopped ms=500 balance_ms=160 guardian_ms=160 effort=3400 interventions=1 delay=0 loss=0 knock=5
intervention t=340 ms=160 seq=1 push=10000 replaced=0
sample 50 15 -65 10000 student
sample 100 55 -105 10000 student
sample 150 120 -175 10000 student
sample 200 210 -275 10000 student
sample 250 325 -400 10000 student
sample 300 465 -560 10000 student
sample 350 630 -755 -10000 guardian
sample 400 780 -955 -10000 guardian
sample 450 905 -1160 -10000 guardian
sample 500 1005 -1380 -10000 guardian
> ann TRACE 2
PAGE run=2 from=0 next=21 lines=21
summary why=stopped ms=1020 balance_ms=910 guardian_ms=0 effort=204 interventions=0 delay=40 loss=0 knock=800 task=lab1 attempt=1
sample 50 0 -40 -200 student
sample 100 0 -40 -200 student
sample 150 0 -45 -200 student
sample 200 -5 -45 -200 student
sample 250 -5 -50 -200 student
sample 300 -10 -50 -200 student
sample 350 -15 -55 -200 student
sample 400 -15 -60 -200 student
sample 450 -20 -65 -200 student
sample 500 -25 -70 -200 student
sample 550 -30 -80 -200 student
sample 600 -35 -90 -200 student
sample 650 -45 -100 -200 student
sample 700 -50 -115 -200 student
sample 750 -55 -130 -200 student
sample 800 -65 -150 -200 student
sample 850 -75 -170 -200 student
sample 900 -80 -195 -200 student
sample 950 -90 -225 -200 student
sample 1000 -100 -255 -200 student
> prof REVIEW ann 2 18
PAGE run=2 from=18 next=21 lines=21
sample 900 -80 -195 -200 student
sample 950 -90 -225 -200 student
sample 1000 -100 -255 -200 student
> bob RUNS
SAVED none
> prof ASSIGN lab1 attempts=2 delay=40 knock=800
TERMS task=lab1 state=open attempts=2 delay=40 loss=0 knock=800
> prof ASSIGN lab1 attempts=2 delay=40 knock=800 position=0 speed=0
TERMS task=lab1 state=open attempts=2 delay=40 loss=0 knock=800
> ann START task=lab1
STARTED run=3 delay=40 loss=0 knock=800 task=lab1
> ann STOP 3
ENDED run=3 why=stopped
