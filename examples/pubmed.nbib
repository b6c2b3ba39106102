PMID- 90000001
TI  - Sleep in shift workers: a randomised trial of bright light at the start of the
      night.
FAU - Zorn, Zoe
AU  - Zorn Z
FAU - Müller, Jan
AU  - Muller J
FAU - Ames, Ann
AU  - Ames A
TA  - J Night Work
JT  - Journal of night work
DP  - 2020 Jun
VI  - 29
IP  - 3
PG  - 1123-9
MH  - Sleep

PMID- 90000002
TI  - Naps for nurses.
AU  - Bell B
TA  - Ward Res
DP  - 2021
VI  - 4
PG  - 10-8
AID - 10.5555/naps.1 [doi]

PMID- 90000003
TI  - Coffee on the night shift.
AU  - Cox C
TA  - Ward Res
DP  - 2019
