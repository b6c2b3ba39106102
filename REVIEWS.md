# Reviews

## 2027-01-07, at f449f37
**Tried,** on the built tool:
- About 40,000 drawn sets of three searches with verdicts, each with and without `--mark-searches`, and then given back as a search. The marks, the first table, the log and the verdicts agreed with a separate count, and the option changed nothing else.
- About 50,000 runs on exports in all four formats, with odd characters and tags put in. Nothing panicked, and every bibliography could be read back. An identifier changed only where a DOI ended in Ctrl-Z.
- Odd search names, the tool piped into itself, cut files, and outputs that reach a search by a link, a hard link or standard input. No search was overwritten.
- Ordinary text that resembles an identifier, a page range or a record's first line, and very long author lists.

### Bugs, worst first
All exit with 0. Each RIS record below also has `TY  - JOUR` and an ER line.

**1. Two teams' abstracts with one title become one entry under a supplement's DOI.** One search has these, each with `DO  - 10.1000/supp` and its own AB:

| AU | TI | SP |
|-|-|-|
| Ames, Ann | An unusual cause of abdominal pain | S12 |
| Bell, Bo and Dunn, Di | An unusual cause of abdominal pain | S340 |
| Cox, Cy | Naps for night nurses | S50 |

- Right: three entries, as there are without the DO lines. The third record shows that the DOI is a supplement's, and the first two share no author and no page.
- Got: two. Ames's study is gone, and Bell's has Ames's page. The log says "same DOI and title", and `--pairs` says `Pairs to check: 0`. It's the same with "Obstructive sleep apnea" and "Obstructive sleep apnea: a case report".
- README.md's "share a DOI and a similar title" allows this. I count it because a study is lost without warning, which is what the rule about supplements is there to stop.

**2. A number among words is taken for a PMCID or a PMID, and merges unrelated papers.** "Sleep in shift workers" by Ames and "Diet in old age" by Bell both have `C2  - PMCID: pending as of March 2026`.
- Right: two entries, with no PMCID. NOTES.md says that any other word ends the list.
- Got: one entry, by Ames, with `C2  - PMC2026`, and no pair to check.
- Likewise `C2  - PMC Journal - In Process; NIHMSID: 654321` is written as `PMC654321`, which keeps that record apart from a copy with the same DOI and the real PMCID. And with `DB  - Scopus`, `C2  - Proceedings of the 2019 Sleep Conference` becomes `AN  - PMID:2019`, though README.md asks for a bare number.

**3. Papers with thousands of authors take over a minute and a half to merge.** I gave 1,200 papers with 3,000 authors each, as a large physics collaboration has, in three searches that share DOIs (290 MB). Scopus's had initials, PubMed's had full names, and Web of Science's had full names, lacked the sixth author and named a group.
- Right: seconds. Each export alone takes 3 s, and README.md gives 9 s for 245 MB.
- Got: the right counts, after 95 s. 300 such papers took 22 s.

**4. An abstract's number is rewritten as a page range that doesn't exist.** A record has `SP  - GS3-07` and `EP  - GS3-07`, and no duplicate.
- Right: the page stays GS3-07, since nothing was merged.
- Got: `SP  - GS3` and `EP  - GS07`. In the same way `dc20-1234` becomes dc20 to dc1234, and `III-12` becomes III to 12.

**5. A line in an EndNote note splits its record, and the fields after it are lost.**

    %0 Journal Article
    %A Ames, Ann
    %T Sleep in shift workers
    %Z From PubMed:
    PMID- 123
    %D 2020
    %R 10.1000/a

- Right: one record with its year and DOI, or else a refusal (rule 6).
- Got: "2 records read". Ames's entry has no year or DOI, and a second has only `AN  - PMID:123`. With `OWN - NLM` as that line, the second entry is empty.

**6. Two differently named exports can get one name and one mark.** Run `a.ris a.txt a.ris.txt --mark-searches`, with another paper in each.
- Right: three names. NOTES.md says that searches that would have the same name go by their whole paths.
- Got: the first and third are both `a.ris` in the tables, and the third's paper is marked `Search: a.ris`, which didn't find it.

### For the owner to decide
Each of these follows the rules as they're written, and I saw each lose something, with exit 0.
- **Should a bibliography remember a `different`?** Call two look-alikes different, and give the bibliography as a search in a later run. They merge again, with both marks and no pair to check. The old verdicts file is refused, since its sources are gone. README.md describes such later runs, and doesn't warn of this.
- **Should `-o` replace an export that isn't a search of this run?** With the output's name forgotten, `refdedup -o exports/*.ris` overwrites the first export. Rule 6 says that exports never are.
- **Should a decimal point or a lone sign count in a title?** With the same authors and no pages, "Melatonin 1.5 mg for sleep" swallows "Melatonin 15 mg for sleep", and "C++ how to program" swallows "C how to program". The other title isn't kept as TT, and there's no pair to check.
- **Should `Vol. 1` and `Vol. 2` differ?** Under a set's ISBN they merge, and volume 2 is lost, with no pair to check.
- **Should skipped or joined text bring a warning?** A BibTeX export joined after a RIS one is skipped whole. In a record that starts `TY  -`, a line `DO - 10.1000/b` with one space becomes part of the title above it.
- **Are unnoticed cuts still acceptable?** A cut EndNote export gave the shortened DOI `10.1000/ab` as real, and a PubMed export cut in its first article gave half a title. Both limits are in README.md.
