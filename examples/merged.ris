TY  - JOUR
AU  - Zorn, Zoe
AU  - Müller, Jan
AU  - Ames, Ann
TI  - Sleep in shift workers: a randomised trial of bright light at the start of the night.
T2  - Journal of night work
PY  - 2020
VL  - 29
IS  - 3
SP  - 1123
EP  - 1129
DO  - 10.5555/sleep.7
AN  - PMID:90000001
J2  - J Night Work
KW  - Sleep
KW  - shift work
DA  - 2020 Jun
AB  - Bright light helped night workers to sleep on the following day.
ER  - 

TY  - JOUR
AU  - Bell, Beatrice
TI  - Naps for nurses.
T2  - WARD RESEARCH
PY  - 2021
VL  - 4
SP  - 10
EP  - 18
DO  - 10.5555/naps.1
AN  - PMID:90000002
ER  - 

TY  - JOUR
AU  - Cox C
TI  - Coffee on the night shift.
T2  - Ward Res
PY  - 2019
AN  - PMID:90000003
ER  - 

TY  - JOUR
AU  - Bell, B.
TI  - Naps for nurses
T2  - Ward Research
PY  - 2021
DO  - 10.5555/naps.2
ER  - 

