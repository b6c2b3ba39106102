FN Clarivate Analytics Web of Science
VR 1.0
PT J
AU Bell, B
AF Bell, Beatrice
TI NAPS FOR NURSES
SO WARD RESEARCH
PY 2021
VL 4
BP 10
EP 18
ER

PT J
AU Zorn, Z
   Muller, J
   Ames, A
TI Sleep in shift workers
SO JOURNAL OF NIGHT WORK
PY 2020
DI 10.5555/SLEEP.7
ER

EF
