# refdedup

A literature review searches several databases, and gets many of the same papers back. This command merges their exports into one RIS bibliography without duplicates, and tallies what each search contributed. It reads RIS, PubMed's MEDLINE format (.nbib), Web of Science plain text and EndNote's tagged format (.enw), and tells them apart by their contents.

## Running it
Give it one file for each search. If a search was exported in batches, give it their folder.

    stet build -o tmp/refdedup
    tmp/refdedup examples/pubmed.nbib examples/scopus.ris examples/wos.txt -o tmp/merged.ris --log tmp/log.csv

That writes [this bibliography](examples/merged.ris), and prints:

    Search    Read  Repeats  Found earlier  Kept  Only here
    1 pubmed     3        0              0     3          1
    2 scopus     2        0              1     1          1
    3 wos        2        0              2     0          0
    Total        7        0              3     4          2

    Found by both  1  2  3
    1 pubmed       3  1  2
    2 scopus       1  2  1
    3 wos          2  1  2

    7 records read = 4 kept + 3 duplicates removed
    2 kept records resemble others that weren't merged with them. --log FILE lists them.

Each record read is a *repeat* of one in the same search, or was *found earlier* by a search above it, or is *kept*. *Only here* counts the publications that no other search found. The second table counts publications too, and its diagonal is all that a search found. Compare *Read* with each database's own count, since [a paper can be lost without a warning](#limits).

- `-o FILE` names the bibliography. Without it, that goes to standard output and the tables go to standard error.
- `--log FILE` writes a CSV that says which entry each record went into and why, and names any look-alike that it was kept apart from.
- `--pairs FILE` lists the [doubtful pairs](#settling-doubtful-pairs), and `--verdicts FILE` reads your answers back.
- `--mark-searches` says in each entry [which searches found it](#marking-the-searches).

It exits with 1 for a damaged export or a refused verdict, 2 for a bad argument or a file that can't be read, and 3 if it can't write.

## What's proved, and what's only tested
The proofs cover separate steps. That each step is handed the right records and verdicts, and that every entry and mark reaches the file, is only tested.

**Merging** is proved for any records and verdicts, as they stand once they've been read:
- Every record goes into exactly one entry, though not necessarily the right one.
- The records kept plus the duplicates removed equal the records read, in the totals and for each search, and the searches' Read and Kept add up to the totals. That each record is counted under the right search and heading is only tested.
- No two records with different identifiers go into one entry. An entry has all its records' identifiers and no others, and one that's identified by an ISBN stays a whole book.
- Two records that you call the same are in one entry, and two that you call different aren't, or else the merge is refused. It's never refused unless some verdict is `same`. That it's refused only when it has to be is only tested.
- An entry's authors are those of the record that names the most, in that order. On a tie, a Web of Science list that names its groups apart gives way to any other. A name is replaced only by one that could be the same person's and that another record has in the same place, and never so as to repeat a name. Noticing such a list, splitting a name into its parts, and telling "et al." from a name are only tested.
- An entry's type, title, journal, year, volume, issue or first page is blank only if it's blank in all its records.
- The check before a merge on a DOI or a description refuses it, if a record on each side disagrees with the other on both authors and first page. Comparing those, and that no other step unites such records, are only tested.

**Marking** is proved to run before any output if you ask for it, and never otherwise. It gives an entry the mark of every search that one of its records came from, adds nothing else, puts the marks last and repeats no line. The marks' names and order, that no other step adds one, and what a later run does with them are only tested.

**Writing** an entry is proved to begin with its type and then its authors in order, and to give a line to each DOI, PMID and PMCID. That the other fields are written, that no other line passes for an identifier or an author, and that the entry reads back with the same identifiers are only tested.

**Files** are proved to be written only after the searches and verdicts were read and merged without an error, and with no export found damaged. It's also proved that the system has first said that the output isn't one of this run's searches or verdicts files, or inside a search, and that no verdict was found in the old file. Finding damage and verdicts, refusing a bad verdict, following a link to a missing file, and keeping one output from replacing another are only tested.

**All the rest is only tested,** including which records are duplicates: the proofs would hold for a program that found none, or far too many. So are reading exports and verdicts, finding identifiers, choosing the fullest of each field, the look-alikes, the pairs, the overlaps, the printed tables and the log. The tests use invented records in each database's style, many of them drawn at random, cut short or joined. They use no real exports.

## What counts as a duplicate
The identifiers are the DOI, the PMID, the PMCID and a whole book's ISBN. Unless those differ or a verdict settles it, two records are merged if they:
- share a PMID or a PMCID.
- share an ISBN and a similar title, unless their volumes differ.
- share a DOI and a similar title, unless their authors and first pages both disagree. Other titles, such as translations, merge too, unless either of those disagrees or the DOI is a supplement's.
- have the same title and authors, or the same title, journal and year if one has no authors. A title such as "Editorial" needs the same pages too.
- have the same authors and pages, and similar titles.
- are exact copies.

Without a shared identifier, they mustn't disagree on authors, volume, issue or pages, nor as a rule on year, journal or type. `Smith JA` matches `Smith, John A.`, `1123-9` matches `1123-1129`, and `J Sleep Res` matches `Journal of Sleep Research`. [NOTES.md](NOTES.md) has the rules that aren't given here.

**Titles** are *similar* if they're the same, or differ only in spelling or a missing subtitle. They're neither if one has `+` where the other has `-` or `−`, or `<` or `≤` where the other has `>` or `≥`. A hyphen before a letter or a digit is no sign, but any other is, even if it was meant as a dash. A title with no sign matches both opposites, but never unites them, just as a book with no volume never unites two volumes.

**A supplement's DOI** is one that any one search gives to two titles that aren't similar. An entry with such a DOI has only similar titles, unless a PMID, a PMCID or a verdict joins others. A folder is one search, and so is a file of joined exports.

**The types** that disagree are an article, a book, a chapter, a conference paper, THES, DATA, COMP, RPRT, PAT, UNPB and NEWS, whichever format names them. Any other, such as GEN, goes with every type.

**A page** is real only if it has a digit or is a Roman numeral, as `e33211` and `xiv` are. Anything else, such as `no pagination`, counts as missing and isn't written.

**Look-alikes** are records that aren't merged, but share an identifier, come close to the rules above, or agree on authors, volume and first page. If the log's "differs in" is blank, they differ only in title, or have too little in common, or one was merged with a record that differs from the other.

## Settling doubtful pairs
Run it with `--pairs pairs.csv`, open that in a spreadsheet, and write `same` or `different` in the verdict column, in any case. In every later run, give `--verdicts pairs.csv`, and send any new pairs to another file. The summary then counts the rows, as in `Verdicts: 2 same, 1 different` and `Pairs to check: 3`.

The pairs give both records' sources, titles and citations, and what they differ in. There's a row for:
- each two entries that look alike, naming their earliest two records that do. Entries with different identifiers are left out, and records whose titles aren't similar count only if their authors agree.
- each merge that the log calls "same DOI but not the same title", unless a verdict names its two records.

After `different`, the two records never share an entry, and their entries no longer look alike. After `same`, their whole entries become one, once all other merging is done, and the log's reason is "my verdict". A row with a blank verdict is skipped.

You may give `--verdicts` several times. Only the columns verdict, source and other source are needed, so you can add any pair from the log, and columns of your own. Commas or semicolons will do. The run exits with 1, names the row as in `v.csv:3`, and writes nothing, if:
- the file isn't CSV, a needed heading is missing, a verdict is some other word, or a row names one record twice.
- a source isn't where a record of this run starts. Spell the exports' paths as you did before, though their order may change.
- a row's title has other letters or digits than its record's, or an opposite sign. Case, accents and markup don't count. Save as UTF-8, so that β doesn't become `?`.
- a `same` would put into one entry two records that have different identifiers, or that you called different.

It exits with 2, and writes nothing, if an output would replace a verdicts file, or any other file that has a verdict filled in.

## Marking the searches
With `--mark-searches`, each entry ends with a line such as `DB  - Search: pubmed` for each search that found it, so that you can filter on them in a reference manager. The names and their order are those of the tables. The exports' own DB lines stay, and nothing else that's written changes.

If you give a marked bibliography as a search in a later run, its marks are carried along, with or without the option. With it, that search gets its own mark too. A line that the entry already has, letter for letter, isn't added again.

## Where identifiers are looked for
In RIS, the first of these rows to give a DOI counts, and likewise for a PMID. An identifier anywhere else, such as in a publisher's link, isn't seen.

| Identifier | Where |
|-|-|
| DOI | DO, DOI or DI |
| DOI | UR, L2, L3 or M3, if it's a doi.org link or begins with `10.` or `doi:` |
| PMID | PM, PMID, or an AN that begins with `PMID`. Also a bare number in the field that the database in DB or DP uses: AN for PubMed, MEDLINE or NLM (unless Embase is named too), C2 for Scopus and C5 for Embase |
| PMID | a PubMed link in UR or L2, or an N1 that begins with `PMID:` |
| PMID | each item such as `PUBMED 111` in C3, whatever the database |
| PMID | an ID that's a bare number, if any DB begins with "Ovid MEDLINE", in any case |
| PMCID | PMC, PMCID, or an AN or a C2 that begins with `PMC` |

MEDLINE's format gives them in PMID, PMC, AID and LID, and Web of Science's in PM and DI. EndNote's %R, %M, %2, %U, %Z, %9, %~ and %W are read as DO, AN, C2, UR, N1, M3, DB and DP.

A DOI may wrap, but a line that ends in `[pii]` is no part of it, and nor is a last bracket that it didn't open. If a DOI is followed by a full stop, a space and a word that has a digit but isn't a DOI, as in `10.1016/j. sleep.2020.01.001`, it may have been split. The field then gives no DOI, and is kept as a note or as the link that it was.

In a field for a PMID or a PMCID, a number counts only at the start, straight after its label, or straight after another that counts. A field with none, such as `PMCID: pending as of March 2026`, is carried along.

## Cut and joined exports
Exports may be joined into one file, and text between records is skipped. A damaged export stops the run, and the message names the line.

A MEDLINE file counts as cut if its last record has neither SO nor BTI, and an earlier one has SO.

Two exports count as joined without a line break if a line ends as an export begins, and the next lines go on in that format. The beginnings are `TY  -` or `TY -`, `PT` and one capital, Web of Science's `FN`, `PMID-` and a number, `OWN - NLM` or `OWN - ERIC`, and `%0` and a type. The next line has to have one of the format's tags, unless the file ends, and RIS and Web of Science have to reach an ER before the next record.

## Limits
**A paper can be lost without a warning, if it's merged into another:**
- A title that differs by one letter passes for a spelling, so with the same authors and pages "Microvascular outcomes" swallows "Macrovascular outcomes".
- A decimal point or a sign that only one title has doesn't count, so "1.5 mg" matches "15 mg", "C++" matches "C", and `HER2-cancer` matches `HER2+ cancer`. A copy with no sign may join the wrong one of two opposites.
- Trial numbers and article numbers in AN or C7 aren't compared, so NCT01 and NCT02 merge if all else matches.
- `Vol. 1` and `Vol. 2`, or `I` and `II`, are unknown volumes, and merge under a set's ISBN. Any two volumes merge if they share a DOI, a PMID or a PMCID.
- A supplement's abstracts merge if they share a PMCID, whatever else differs. Two teams' abstracts with one title and one DOI merge if either has no page.
- A false identifier merges unrelated papers. `PMCID: due in PMC 2026` gives PMC2026. A DOI is cut short, and trusted, at a space that follows no full stop or comes before a word with no digit, as in `10.1016/j. sleep. 2020`.
- A bibliography doesn't remember a `different`, so the two entries can merge if you give it as a search in a later run.
- A source is only a file and a line, so after a new download a verdict may land on another record. That isn't noticed if the row has no title, or the new record has the same one.

**It can also be lost without a warning before any merging:**
- If a MEDLINE or EndNote export ends its lines with a carriage return alone, but has a line feed somewhere inside, many records can be read as one that's nearly empty.
- An export in another format, such as BibTeX, is skipped whole if it's joined after a RIS one.
- A cut isn't noticed between two records, unless a Web of Science header lacks its EF, or anywhere in EndNote, where it can leave a shortened DOI. In MEDLINE it isn't noticed in a file with no SO, in the first article, in the SO line, after a book's BTI, before the dash of `PMID-`, or if another MEDLINE export follows.
- A join without a line break isn't noticed if EndNote's type has a full stop or doesn't begin with a capital, or if the second export begins with a banner, or with a record of one line that another format follows. Nor is it always noticed if a record was also cut, since in RIS and Web of Science most beginnings are looked for only on the ER line. To be safe, give the exports as separate files, or in a folder.
- An export that isn't a search of this run isn't protected, so `refdedup -o exports/*.ris` overwrites the first. Nor is a file that you name with the shell's `>`.

**An entry can be wrong or incomplete:**
- A line such as `PMID- 123` or `OWN - NLM` in an EndNote note splits its record in two, and the fields after it are lost.
- If an EndNote export has no last line break, and is joined to a byte-order mark, a line break and Web of Science's header, the mark stays in its last field, even a DOI.
- In MEDLINE and EndNote, a banner with no blank line before it joins the last field. So does a RIS line such as `DO - 10.1000/b`, with one space, in a record that starts `TY  -`.
- EndNote's research notes, custom fields, label and attachments are dropped, and so are Web of Science's series and MEDLINE's OAB.
- An abstract's number can be taken for a range, so `GS3-07` is written as pages GS3 to GS07. Page 0 can replace a later copy's real pages.
- If Web of Science's author list is the longest or the only one, a group goes where that export has it, usually last, and a later run trusts that order. Otherwise the people after the group may keep their initials.
- If no search has two of a supplement's abstracts, they can pass for translations and merge. That does give a pair to check.
- Two searches can get one name and one mark, as the first and last of `a.ris a.txt a.ris.txt` do.

**Copies of one paper can stay apart:**
- One DOI counts as two if a copy has `&lt;` for `<`, a Unicode hyphen, or a no-break or zero-width space at its end. Only the log points them out, and no verdict can merge them. A Ctrl-Z at a DOI's end can be written, and is lost in a later run.
- A whole DOI is set aside if it looks split, as in `10.1000/abc. 2020 Jan 5`.
- A paper that one search lists in two languages looks like two of a supplement's abstracts.
- Copies need a shared identifier if they begin with different authors, as when one lists a group first. A book stays apart from its copy if one gives its number in a series as its volume, and the other a different number.

**Files have limits too:**
- A whole file is refused if a line happens to look like a join, as when an EndNote field ends in `5%0 NaCl`, or the file in `PMID- 123`. Put a full stop after it. So is a PubMed export with ERIC's joined after it, which has no SO.
- Verdicts that aren't given with `--verdicts` are protected only in a text file, with commas, semicolons or tabs, that has a verdict heading in its first 64 KB when the run starts. A workbook isn't.
- A search may come through a pipe, as `/dev/stdin`, but the shell's `<(…)` and `>(…)` are denied. So is a link that leads out of a search's folder.

**Some runs are slow.** 200,000 records (245 MB) took 9 seconds and 1.2 GB of memory, with or without 50,000 verdicts, and marks added a second. But records that share a title or a DOI are compared pair by pair, so 20,000 with one title and first page took 15 seconds. `--pairs` lists every two, so 2,000 abstracts by one team under one DOI gave 1 GB of rows. Merging 300 papers with 3,000 authors each, whose lists differ between searches, took about a minute.
