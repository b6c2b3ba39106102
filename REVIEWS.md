# Reviews

## 2027-01-07, at f449f37
**Tried,** on the built tool:
- About 40,000 drawn sets of three searches with verdicts, each with and without `--mark-searches`, and then given back as a search. The marks, the first table, the log and the verdicts agreed with a separate count, and the option changed nothing else.
- About 50,000 runs on exports in all four formats, with odd characters and tags put in. Nothing panicked, and every bibliography could be read back. An identifier changed only where a DOI ended in Ctrl-Z.
- Odd search names, the tool piped into itself, cut files, and outputs that reach a search by a link, a hard link or standard input. No search was overwritten.
- Ordinary text that resembles an identifier, a page range or a record's first line, and very long author lists.

### Bugs, worst first
All exit with 0. Each RIS record below also has `TY  - JOUR` and an ER line.

**1. Two teams' abstracts with one title become one entry under a supplement's DOI.** One search has these, each with `DO  - 10.1000/supp` and its own AB:

| AU | TI | SP |
|-|-|-|
| Ames, Ann | An unusual cause of abdominal pain | S12 |
| Bell, Bo and Dunn, Di | An unusual cause of abdominal pain | S340 |
| Cox, Cy | Naps for night nurses | S50 |

- Right: three entries, as there are without the DO lines. The third record shows that the DOI is a supplement's, and the first two share no author and no page.
- Got: two. Ames's study is gone, and Bell's has Ames's page. The log says "same DOI and title", and `--pairs` says `Pairs to check: 0`. It's the same with "Obstructive sleep apnea" and "Obstructive sleep apnea: a case report".
- README.md's "share a DOI and a similar title" allows this. I count it because a study is lost without warning, which is what the rule about supplements is there to stop.

**2. A number among words is taken for a PMCID or a PMID, and merges unrelated papers.** "Sleep in shift workers" by Ames and "Diet in old age" by Bell both have `C2  - PMCID: pending as of March 2026`.
- Right: two entries, with no PMCID. NOTES.md says that any other word ends the list.
- Got: one entry, by Ames, with `C2  - PMC2026`, and no pair to check.
- Likewise `C2  - PMC Journal - In Process; NIHMSID: 654321` is written as `PMC654321`, which keeps that record apart from a copy with the same DOI and the real PMCID. And with `DB  - Scopus`, `C2  - Proceedings of the 2019 Sleep Conference` becomes `AN  - PMID:2019`, though README.md asks for a bare number.

**3. Papers with thousands of authors take over a minute and a half to merge.** I gave 1,200 papers with 3,000 authors each, as a large physics collaboration has, in three searches that share DOIs (290 MB). Scopus's had initials, PubMed's had full names, and Web of Science's had full names, lacked the sixth author and named a group.
- Right: seconds. Each export alone takes 3 s, and README.md gives 9 s for 245 MB.
- Got: the right counts, after 95 s. 300 such papers took 22 s.

**4. An abstract's number is rewritten as a page range that doesn't exist.** A record has `SP  - GS3-07` and `EP  - GS3-07`, and no duplicate.
- Right: the page stays GS3-07, since nothing was merged.
- Got: `SP  - GS3` and `EP  - GS07`. In the same way `dc20-1234` becomes dc20 to dc1234, and `III-12` becomes III to 12.

**5. A line in an EndNote note splits its record, and the fields after it are lost.**

    %0 Journal Article
    %A Ames, Ann
    %T Sleep in shift workers
    %Z From PubMed:
    PMID- 123
    %D 2020
    %R 10.1000/a

- Right: one record with its year and DOI, or else a refusal (rule 6).
- Got: "2 records read". Ames's entry has no year or DOI, and a second has only `AN  - PMID:123`. With `OWN - NLM` as that line, the second entry is empty.

**6. Two differently named exports can get one name and one mark.** Run `a.ris a.txt a.ris.txt --mark-searches`, with another paper in each.
- Right: three names. NOTES.md says that searches that would have the same name go by their whole paths.
- Got: the first and third are both `a.ris` in the tables, and the third's paper is marked `Search: a.ris`, which didn't find it.

### For the owner to decide
Each of these follows the rules as they're written, and I saw each lose something, with exit 0.
- **Should a bibliography remember a `different`?** Call two look-alikes different, and give the bibliography as a search in a later run. They merge again, with both marks and no pair to check. The old verdicts file is refused, since its sources are gone. README.md describes such later runs, and doesn't warn of this.
- **Should `-o` replace an export that isn't a search of this run?** With the output's name forgotten, `refdedup -o exports/*.ris` overwrites the first export. Rule 6 says that exports never are.
- **Should a decimal point or a lone sign count in a title?** With the same authors and no pages, "Melatonin 1.5 mg for sleep" swallows "Melatonin 15 mg for sleep", and "C++ how to program" swallows "C how to program". The other title isn't kept as TT, and there's no pair to check.
- **Should `Vol. 1` and `Vol. 2` differ?** Under a set's ISBN they merge, and volume 2 is lost, with no pair to check.
- **Should skipped or joined text bring a warning?** A BibTeX export joined after a RIS one is skipped whole. In a record that starts `TY  -`, a line `DO - 10.1000/b` with one space becomes part of the title above it.
- **Are unnoticed cuts still acceptable?** A cut EndNote export gave the shortened DOI `10.1000/ab` as real, and a PubMed export cut in its first article gave half a title. Both limits are in README.md.

## 2027-01-07, second review, at d40dc79
The code is as it was at f449f37. I looked where the review above didn't, and don't repeat its findings.

**Tried,** on the built tool:
- What databases leave in a DOI field, types other than articles and books, fields of the other formats, and exports joined with no line break or with mixed line endings.
- 20,000 drawn reviews of up to nine records, answering each `--pairs` truthfully until it was empty. No merge dropped a DOI or a keyword, or left a field blank. Five were refused, each since a record had already joined the wrong paper. Given back alone, 6% of the bibliographies merged further, and the six that I read were true duplicates.
- 3,000 pairs files with odd titles and file names, filled in and given back. All were obeyed.
- Folders with subfolders, links and hidden files, outputs that are devices, a full disk, and 2,000 searches. Nothing was wrong.
- A supplement of 3,500 abstracts in three searches. It took 18 s, or 39 s with `--pairs`, and the counts were right.

### Bugs, worst first
All exit with 0. Unless it says otherwise, each RIS record below has `TY  - JOUR`, `AU  - Ames, Ann`, `TI  - Sleep in shift workers`, `PY  - 2020` and an ER line. "The article" also has `T2  - Sleep`, `VL  - 4`, `SP  - 100` and `EP  - 110`.

**1. A dataset, a report or a patent is merged into the article with its title.** One search has a record with `TY  - DATA` and `DO  - 10.5061/dryad.1`. Another has the article, with no DOI.
- Right: two entries and a pair to check, as there are with `TY  - THES`. README.md says that records mustn't as a rule disagree on type, and NOTES.md's one exception needs the same first page.
- Got: one JOUR entry, which gives the dataset's DOI as the article's, and `Pairs to check: 0`. It's the same with RPRT, PAT, UNPB and NEWS, and for a patent beside a thesis.

**2. A paper is lost where one format is joined to another with no line break.** This is what `cat` gives if the first file has no last line break:

    PMID- 123
    OWN - NLM
    TI  - Diet in old age
    SO  - Appetite. 2011.%0 Journal Article
    %T One study

    %0 Journal Article
    %T Two study

- Right: a refusal, as when both are MEDLINE. NOTES.md says that a record that starts in the middle of another's line stops the run.
- Got: "2 records read", and "One study" is nowhere.
- In the other order, an EndNote record that ends `%R 10.1000/aPMID- 123` gets the DOI `10.1000/apmid-`, and the PubMed paper loses its PMID. With `%R 10.1000/aPT J` and the rest of a Web of Science record, that record is lost.

**3. A DOI is cut at a space, or joined to the next line, and the result is trusted.**
- One record has `VL  - 4` and `DO  - 10.1016/j. sleep.2020.01.001`, and another has `VL  - 9` and `DO  - 10.1016/j. sleep.2020.09.777`.
  - Right: two entries, as there are without the DO lines. Their DOIs differ (rule 1).
  - Got: one entry with `DO  - 10.1016/j`, and no pair to check. The rest of both DOIs is gone. The same author's "Diet in old age", with `10.1016/j. appet.2011.05.002`, merges with the first too, though that pair is listed.
- The article has `DO  - 10.1093/aje/kwn123`, and on the next line `kwn123 [pii]`. Another search has it with the DOI alone.
  - Right: one entry with that DOI, as there is when the `[pii]` line comes first.
  - Got: two entries and no pair to check. One has `DO  - 10.1093/aje/kwn123kwn123`, and since the DOIs differ, no verdict can merge them. EndNote's %R is read in the same way.
- `DO  - (doi:10.1000/abc)` is written as `10.1000/abc)`, and stays apart from its copy too.

**4. An export with mixed line endings loses most of its records, or all.** Take three EndNote records whose lines end in a carriage return alone, and put one line feed inside the first one's abstract.
- Right: three entries, or else a refusal (rules 4 and 6). Such a file is read properly without the line feed.
- Got: "1 record read", and an entry that has only `TY  - GEN`.
- Two such records joined to a third that has line feeds give only the third. In MEDLINE, the two become one entry with only a PMID. RIS is refused, as it should be.

**5. Fields that RIS has a tag for are dropped from the other formats.**

    %0 Journal Article
    %T One study
    %< Exclude: wrong population
    %1 included
    %F Ames2020
    %> internal-pdf://a.pdf

- Right: the researcher's note, custom field, label and attachment are kept, as they are when RIS gives them in RN, C1, LB and L1. NOTES.md drops only the fields that RIS has no tag for.
- Got: only the type and the title, with no warning. Also dropped are Web of Science's series (SE), and MEDLINE's OAB where it's the only abstract. `%0 Patent` becomes GEN.

**6. Page 0 replaces the real pages.** The first search has a record with `VL  - 4`, `SP  - 0` and `EP  - 0`, and the second has the article.
- Right: pages 100 to 110, as when the searches are given in the other order. If 0 is a real page, the two disagree, and should be two entries.
- Got: one entry, with `SP  - 0` and `EP  - 0`. It's the same if they share a DOI.

### For the owner to decide
Each of these follows the rules as they're written, and I saw each with exit 0 and `Pairs to check: 0`.
- **Should a PMCID merge a supplement's abstracts?** One search gave two abstracts the same DOI and PMCID, with different titles, authors and pages. They became one entry, with Ames's name and Bell's abstract. Rule 10 allows it, but the pair could at least be listed.
- **Should a trial's number or an article number keep records apart?** Two registrations with one sponsor, title and year merge, though their ANs are NCT01 and NCT02. So do two articles that differ only in C7, where RIS may give the article number. Web of Science's AR counts as a page.
- **Should a merge on a similar title be listed?** With the same author, volume and first page, "Microvascular outcomes of drug X" swallows "Macrovascular outcomes of drug X". The other title isn't kept as TT.
- **Should two spellings of one DOI be one?** Copies stay apart if one's DOI has `&lt;` for `<`, a Unicode hyphen, or a no-break or zero-width space at its end. Only the log points them out, and no verdict can merge them.
