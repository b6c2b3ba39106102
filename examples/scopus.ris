TY  - JOUR
AU  - Zorn, Z.
AU  - Mueller, J.
AU  - Ames, A.
TI  - Sleep in shift workers: A randomized trial of bright light at the start of the night
T2  - Journal of Night Work
PY  - 2020
VL  - 29
SP  - 1123
EP  - 1129
DO  - 10.5555/sleep.7
AB  - Bright light helped night workers to sleep
      on the following day.
KW  - shift work
ER  - 

TY  - JOUR
AU  - Bell, B.
TI  - Naps for nurses
T2  - Ward Research
PY  - 2021
DO  - 10.5555/naps.2
ER  - 
