# refdedup

Merges the exports of several literature searches into one RIS bibliography without duplicates, and tallies what each search contributed. It reads RIS, PubMed's MEDLINE format (.nbib), Web of Science plain text and EndNote's tagged format (.enw), and tells them apart by their contents.

## Running it
Build it with `stet build -o tmp/refdedup`, and give it one file for each search. If a search was exported in batches, give it their folder.

    tmp/refdedup examples/pubmed.nbib examples/scopus.ris examples/wos.txt -o tmp/merged.ris --log tmp/log.csv

That writes [this bibliography](examples/merged.ris), and prints:

    Search    Read  Repeats  Found earlier  Kept  Only here
    1 pubmed     3        0              0     3          1
    2 scopus     2        0              1     1          1
    3 wos        2        0              2     0          0
    Total        7        0              3     4          2

    Found by both  1  2  3
    1 pubmed       3  1  2
    2 scopus       1  2  1
    3 wos          2  1  2

    7 records read = 4 kept + 3 duplicates removed
    2 kept records resemble others that weren't merged with them. --log FILE lists them.

Each record read is a *repeat* of one in the same search, or was *found earlier* by a search above it, or is *kept*. *Only here* counts the publications that no other search found. The second table counts publications too, and its diagonal is all that a search found.

- `-o FILE` names the bibliography. Without it, that goes to standard output and the tables go to standard error.
- `--log FILE` writes a CSV with a row for each record: which entry it went into and why, and any look-alike that it was kept apart from. If "differs in" is blank, the two differ only in title, or have too little in common, or one was merged with a record that differs from the other.
- `--pairs FILE` writes a CSV of the doubtful pairs, and `--verdicts FILE` reads your answers back, as the next section says.
- `--mark-searches` says in each entry which searches found it, as [Marking the searches](#marking-the-searches) says.
- It exits with 1 for a damaged export or a refused verdict, 2 for a bad argument or a file that can't be read, and 3 if it can't write.
- A search may come through a pipe, as `/dev/stdin`. The shell's `<(…)` and `>(…)` are denied.

## Settling doubtful pairs
Run it with `--pairs pairs.csv`, open that in a spreadsheet, and write `same` or `different` in the verdict column. Then give it with every later run, and send any new pairs to another file:

    tmp/refdedup a.ris b.ris -o all.ris --verdicts pairs.csv --pairs more.csv

The summary then ends with lines such as `Verdicts: 2 same, 1 different`, which counts rows, and `Pairs to check: 3`.

**The pairs** have the columns verdict, source, other source, title, other title, citation, other citation and differs in. There's a row, in reading order, for:
- each two entries that look alike, naming their earliest two records that do. Entries with different identifiers are left out, and records whose titles aren't similar count only if their authors agree. So the log may show look-alikes that have no row.
- each merge on "same DOI but not the same title", unless a verdict names its two records.

**The verdicts** may come in several files, each with its own `--verdicts`. Only the columns verdict, source and other source are needed, so you can add any pair from the log, and columns of your own. Commas or semicolons will do, with or without a byte-order mark. A verdict may be in any case, and a row with a blank one is skipped.
- `different`: the two records never share an entry, and their entries no longer count as look-alikes. Other copies join the stronger match. On a tie, a copy that's identical to just one of the two, in everything that matching compares, joins that one, and any other joins the earlier.
- `same`: after all other merging, the two records' whole entries become one. The log's reason is "my verdict".

It exits with 1, names the row as in `v.csv:3`, and writes nothing, if:
- the file isn't CSV, a needed heading is missing, a verdict is some other word, or a row names one record twice.
- a source isn't where a record of this run starts. Spell the exports' paths as you did before, though their order may change.
- a row gives a title that isn't that record's, ignoring case and punctuation.
- a `same` would put into one entry two records that have different identifiers, or that you called different.

It exits with 2, and writes nothing, if a verdicts file can't be read, or if any output would replace one, or any other file that has a verdict filled in.

**The title check's limit.** A source is only a file and a line, so if you download an export again, a verdict may land on another record. That's noticed only if the row gives a title, and the record there has other letters or digits, or an opposite sign.
- It isn't noticed if the row has no title, or if the new record has the same one. Look-alikes often do, so go through your verdicts again after a new download.
- Accents and markup are ignored too. But a spreadsheet that saves β as `?` gets the row refused, so save as UTF-8.

**The limit on protecting verdicts.** A file that isn't given with `--verdicts` is recognized only if it's text, with commas, semicolons or tabs, and has a verdict heading in its first 64 KB. A workbook isn't. It's looked at when the run starts, so don't save verdicts to an output's name during a run.

## Marking the searches
With `--mark-searches`, each entry ends with a line for each search that found it, so that you can filter on them in a reference manager:

    DB  - Search: pubmed
    DB  - Search: embase
    ER  - 

- The name is the search's in the tables, without its number, and the lines are in the order that you gave the searches. The exports' own DB lines stay.
- A search found an entry if any of its records went into it, by matching or by your verdict. It's named once, however many copies it had.
- The option works with or without `-o`, and doesn't change which records merge, the tables, the log or the pairs.
- If you give a marked bibliography as a search in a later run, its marks are carried along like any DB line, with or without the option. With it, that search gets its own mark too. A line that the entry already has, letter for letter, isn't added again.
- A DB line that begins with `Search:` is never taken for a database's name, so a search called pubmed doesn't turn an accession number into a PMID. Nor does it stop two records from being exact copies.

## What counts as a duplicate
Records with different DOIs, PMIDs, PMCIDs or book ISBNs are never merged, even by a verdict. Otherwise, unless a verdict settles it, two are merged if they:
- share a PMID or a PMCID.
- share an ISBN and a similar title, unless their volumes differ.
- share a DOI and a similar title. Other titles, such as translations, merge too, unless the authors or the first pages differ or the DOI is a supplement's. But whatever their titles, no DOI merges records whose authors and first pages both disagree, even through a third record.
- have the same title and authors, or the same title, journal and year if one has no authors. A title such as "Editorial" needs the same pages too.
- have the same authors and pages, and titles that differ only in spelling or a missing subtitle.
- are exact copies.

Without a shared identifier, they mustn't disagree on authors, volume, issue or pages, nor as a rule on year, journal or type. `Smith JA` matches `Smith, John A.`, `1123-9` matches `1123-1129`, and `J Sleep Res` matches `Journal of Sleep Research`. [NOTES.md](NOTES.md) has the finer rules.

The types that disagree are an article, a book, a chapter, a conference paper, THES, DATA, COMP, RPRT, PAT, UNPB and NEWS. EndNote's Dataset, Computer Program, Patent, Unpublished Work and Newspaper Article get those types. Any other, such as GEN, goes with every type. But a GEN and a book disagree if both give ISBNs and share none, and then they differ in "isbn".

Records that aren't merged are *look-alikes* if they share an identifier, or come close to the rules above. So are two whose authors, volume and first page agree, whatever their titles.

In every format, a first or last page is real only if it has a digit or is a Roman numeral, as `e33211` and `xiv` are. Anything else, such as `no pagination` or `N.PAG`, counts as missing: it neither agrees nor disagrees with any page, and isn't written.

## Guesses, and their limits
The exports can't settle these, so each rule is a guess. Titles are *similar* if they're the same, or differ only in spelling or a missing subtitle.

**A supplement's DOI.** If any one search gives a DOI to two titles that aren't similar, that DOI merges no such titles in any search, even through a third record. They're reported as look-alikes. Copies of each abstract still merge, and so do records that share a PMID or PMCID.
- If no search has two of the abstracts, they pass for translations, and merge unless their authors or first pages differ. The log says "same DOI but not the same title".
- If one search lists a paper in two languages, it stays two entries. A folder is one search, and so is a file of joined exports.

**A DOI with a space in it.** If a DOI is followed by a full stop, a space, and a word that has a digit but isn't a DOI, as in `10.1016/j. sleep.2020.01.001`, the field gives no DOI. It's kept as a note, or as the link that it was.
- A whole DOI is set aside too if such a word follows it, as in `10.1000/abc. 2020 Jan 5`. Its record then merges as one with no DOI does.
- A DOI is still cut short, and trusted, at a space that follows no full stop, or before a word with no digit, as in `10.1016/j. sleep. 2020`.
- In UR, L2, L3 and M3, another link doesn't count as such a word. MEDLINE's AID and LID have their spaces removed, so the rule isn't needed there.

**A group author's place.** Web of Science names groups apart from people. Such a list gives the order only if no other kind of list names as many authors, whichever search comes first.
- If it's the longest list or the only one, the group goes where the export has it, usually last. In a later run, that entry's order counts like any other.
- A name is spelled out only from a list that has it in the same place, so the people after the group may keep their initials.
- Two copies that begin with different authors need a shared identifier to merge.

**A cut PubMed export.** If a MEDLINE file's last record has neither SO nor BTI, and an earlier one has SO, the file is damaged. The message names the line where that record starts, and nothing is written.
- A cut isn't noticed in a file with no SO, in the first article, in the SO line itself, after a book's BTI, or between records, up to the dash of the next `PMID-`. Nor is it if another MEDLINE export is joined on after it. Compare *Read* with the database's count.
- A whole file is refused if it ends with some other record that has no SO, as when ERIC's export is joined after PubMed's. Give the two as separate files.

**Exports joined without a line break.** In any two formats, the run stops and names the line if it ends as an export begins, and the lines after it go on in that export's format. The beginnings are `TY  -` or `TY -`, `PT` and one capital, Web of Science's `FN`, `PMID-` and a number, `OWN - NLM` or `OWN - ERIC`, and `%0` and a type. To go on, the next line has to have one of that format's tags, unless the file ends. RIS and Web of Science also have to reach an ER before the next record.
- Whole files are refused if a line just happens to fit, as when an EndNote field ends in `5%0 NaCl`, or the file's last line in `PMID- 123`. Put a full stop after it.
- A join isn't noticed if EndNote's type has a full stop or doesn't begin with a capital, or if the second export begins with a banner, or with a record of one line that another format follows.
- Nor is it always noticed if one of the two records was also cut short. In a RIS or Web of Science record, most beginnings are looked for only on the ER line. To be safe, give the exports as separate files, or in a folder.

**Opposite signs.** Two titles are neither the same nor similar if one has `+` where the other has `-` or `−`, or `<` or `≤` where the other has `>` or `≥`. A sign that only one title has makes no difference, but a title without it never unites two with opposite signs. A shared DOI, PMID or PMCID treats them as it does any two different titles.
- A hyphen before a letter or a digit is no sign, so `HER2-cancer` matches `HER2+ cancer`, and `-5` matches `+5`. Any other hyphen is one, even if it was meant as a dash.
- A copy with no sign joins the stronger match, or the earlier on a tie, which may be the wrong one. Of titles with the same letters and digits, the entry gets one with a sign. A longer title with no sign still wins.

**A set's ISBN.** An ISBN doesn't merge books whose volumes differ, even through a copy that gives no volume. They're look-alikes that differ in volume.
- Only a number at the start of the volume field counts, so `Vol. 2` and `II` are unknown. A copy with no volume joins the earliest one that it matches.
- Two copies of one book stay apart if one gives its number in a series as its volume, and the other a different number.
- A DOI, PMID or PMCID that two volumes share still merges them.

**Damage that can't be noticed.** A cut EndNote export is read as far as it goes, since nothing marks the end of a record. In MEDLINE and EndNote, a banner with no blank line before it joins the last field.

## Where identifiers are looked for
In RIS, the first of these rows to give a DOI counts, and likewise for a PMID.

| Identifier | Where |
|-|-|
| DOI | DO, DOI or DI |
| DOI | UR, L2, L3 or M3, if it's a doi.org link or begins with `10.` or `doi:` |
| PMID | PM, PMID, or an AN that begins with `PMID`. Also a bare number in the field that the database in DB or DP uses: AN for PubMed, MEDLINE or NLM (unless Embase is named too), C2 for Scopus and C5 for Embase |
| PMID | a PubMed link in UR or L2, or an N1 that begins with `PMID:` |
| PMID | each item such as `PUBMED 111` in C3, whatever the database |
| PMID | an ID that's a bare number, if a DB begins with "Ovid MEDLINE", in any case |
| PMCID | PMC, PMCID, or an AN or a C2 that begins with `PMC` |

MEDLINE's format gives them in PMID, PMC, AID and LID, and Web of Science's in PM and DI. EndNote's %R, %M, %2, %U, %Z, %9, %~ and %W are read as DO, AN, C2, UR, N1, M3, DB and DP.

A DOI may wrap, but a line that ends in `[pii]` is no part of the DOI above it. Nor is a last bracket that the DOI didn't open, as in `(doi:10.1000/abc)`.

In a field for a PMID or a PMCID, a number counts only at the start, straight after its label, or straight after another that counts. A field with none, such as `PMCID: pending as of March 2026`, is carried along. A year that comes straight after a label, as in `PMCID: due in PMC 2026`, still counts.

An identifier anywhere else, such as in a publisher's link, isn't seen, so it neither merges records nor keeps them apart.

## What's proved, and what's only tested
The proofs cover separate steps: merging, marking, writing one entry, and the checks before a file is replaced. That each step is handed the right records and verdicts, and that every entry and mark reaches the file, is only tested.

**Merging** is proved for any records and verdicts, as they stand once they've been read (src/bibliography.stet):
- Every record goes into exactly one entry. That doesn't show that it's the right one: two different papers can still be merged, if their identifiers don't conflict and you haven't called them different.
- No two records with different identifiers go into one entry, whatever else is in it.
- Two records that you call the same are in one entry, and two that you call different aren't, or else the merge is refused. It's never refused unless some verdict is `same`. That it's refused only for the reasons above is only tested.
- An entry has all its records' identifiers and no others. One that's identified by an ISBN stays a whole book.
- An entry's authors are those of the record that names the most, in that order. On a tie, a Web of Science list that names its groups apart gives way to any other. Noticing such a list is only tested.
- An author's name is replaced only by one that could be the same person's, and that another of the entry's records has in the same place. A replacement never repeats a name from elsewhere in the list. Splitting a name into its surname and given names, and telling "et al." from a name, are only tested.
- An entry's type, title, journal, year, volume, issue or first page is blank only if it's blank in all its records.
- The records kept plus the duplicates removed equal the records read, in the totals and for each search. The searches' Read and Kept add up to the totals. That each record is counted under the right search and heading is only tested.

It's also proved that the check before a join on a DOI or a description refuses it, if a record on one side and a record on the other disagree on both authors and first page (src/duplicates.stet). Comparing the authors and pages, and that no other step unites such records, are only tested.

**Marking** (src/marks.stet, src/main.stet):
- It's proved that marking gives an entry the mark of every search that one of its records came from. It adds nothing else, puts the marks last, and repeats no line.
- It's proved that marking runs before any output if you give `--mark-searches`, and never runs if you don't.
- Only tested: that a mark has its search's name, the order of the marks, that no other step adds one, and what a later run does with them. Nothing proves that two searches get different marks.

**Writing** (src/ris.stet):
- It's proved that an entry's text begins with its type and then its authors in order, and has a line for each of its DOIs, PMIDs and PMCIDs.
- Only tested: that its title, journal, year, pages, ISBNs and other fields are written, that no other line passes for an identifier or an author, and that it reads back with the same identifiers.

**Files** (src/main.stet):
- It's proved that nothing is written if an export was found damaged, or until the steps that read the searches, read the verdicts and merge have ended without an error. Finding the damage, and that a bad verdict causes such an error, are only tested.
- It's proved that `--out`, `--log` or `--pairs` writes a file only after the system has said that it isn't one of this run's searches, inside one, or one of this run's verdicts files. An export that you don't give as a search isn't protected, and nor is a file that you name with the shell's `>`.
- It's proved that the old file is searched for verdicts first, and isn't replaced if one is found. Finding them is only tested.
- Also only tested: following an output that's a link to a missing file, and that one output doesn't replace another. A link that leads out of a search's folder is refused at run time, by the limits in package.stet.

The rest is only tested:
- Reading the formats, and finding and normalizing identifiers. Drawn papers go through each format, and their identifiers and authors are compared with what's written. Drawn words, labels and numbers are put in the fields for a PMID or a PMCID, and brackets, spaces and `[pii]` lines around drawn DOIs.
- Refusing damage. Drawn RIS and Web of Science exports are cut at every byte, and joined to other exports, in the same encoding or another. Every two formats are joined with no line break. A PubMed export's last record is cut at every byte too. Some cuts can't be noticed, as said above and in [NOTES.md](NOTES.md).
- Which records are duplicates. That includes keeping a supplement's abstracts, two teams' abstracts, different types, opposite signs and a set's volumes apart, which is tried on drawn records and on chains through a third. The proofs would hold for a program that found no duplicates, or far too many.
- Reading a verdicts file, in drawn styles of saving, and finding the records that it names. So is where other copies go after a `different`.
- Which records look alike, and which pairs are listed. On drawn records, the list is compared with one from comparing every two.
- Telling pages from words, keeping the last page and the fields not named above, and choosing the fullest of each.
- The overlaps, the printed tables, and that the log has a reason for every merge.

The tests use invented records in each database's style, and no real exports.

200,000 records (245 MB) took 9 seconds and 1.5 GB of memory, with or without 50,000 verdicts. `--mark-searches` added about a second. Different records that share a title or a DOI are compared pair by pair, so 20,000 with one title and first page took 15 seconds. `--pairs` compares the look-alikes again, and lists every two: 2,000 abstracts by one team under one DOI gave 1.9 million rows (1 GB) in 6 seconds.
