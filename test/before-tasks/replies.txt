> ann RUNS
SAVED first=1 last=2
> ann TRACE 1
PAGE run=1 from=0 next=29 lines=40
summary why=stopped ms=1860 balance_ms=160 guardian_ms=1510 effort=3500 interventions=2 delay=40 loss=0
intervention t=340 ms=200 seq=1 push=10000 replaced=0
intervention t=550 ms=1310 seq=2 push=10000 replaced=0
sample 50 15 -55 10000 student
sample 100 55 -100 10000 student
sample 150 120 -170 10000 student
sample 200 210 -265 10000 student
sample 250 325 -395 10000 student
sample 300 465 -555 10000 student
sample 350 630 -745 -10000 guardian
sample 400 780 -945 -10000 guardian
sample 450 905 -1150 -10000 guardian
sample 500 1005 -1365 -10000 guardian
sample 550 1080 -1600 10000 student
sample 600 1140 -1860 -10000 guardian
sample 650 1175 -2150 -10000 guardian
sample 700 1185 -2470 -10000 guardian
sample 750 1185 -2815 0 guardian
sample 800 1185 3120 0 guardian
sample 850 1185 2770 0 guardian
sample 900 1185 2430 0 guardian
sample 950 1185 2110 0 guardian
sample 1000 1185 1805 0 guardian
sample 1050 1185 1530 0 guardian
sample 1100 1185 1280 0 guardian
sample 1150 1185 1050 0 guardian
sample 1200 1185 845 0 guardian
sample 1250 1185 660 0 guardian
sample 1300 1185 490 0 guardian
> ann TRACE 1 29
PAGE run=1 from=29 next=40 lines=40
sample 1350 1185 330 0 guardian
sample 1400 1185 180 0 guardian
sample 1450 1185 30 0 guardian
sample 1500 1185 -115 0 guardian
sample 1550 1185 -260 0 guardian
sample 1600 1185 -415 0 guardian
sample 1650 1185 -580 0 guardian
sample 1700 1185 -755 0 guardian
sample 1750 1185 -945 0 guardian
sample 1800 1185 -1160 0 guardian
sample 1850 1185 -1395 0 guardian
> ann TRACE 2
PAGE run=2 from=0 next=1 lines=1
summary why=stopped ms=0 balance_ms=0 guardian_ms=0 effort=0 interventions=0 delay=0 loss=5
> ann TRACE 3
ERR no_run
> bob RUNS
SAVED first=1 last=1
> bob TRACE 1
PAGE run=1 from=0 next=7 lines=7
summary why=shutdown ms=300 balance_ms=300 guardian_ms=0 effort=90 interventions=0 delay=0 loss=0
sample 50 0 -40 -300 student
sample 100 0 -40 -300 student
sample 150 -5 -40 -300 student
sample 200 -5 -40 -300 student
sample 250 -10 -40 -300 student
sample 300 -15 -45 -300 student
> bob START
STARTED run=2 delay=0 loss=0
