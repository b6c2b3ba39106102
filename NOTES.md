# Notes

## Rules that must always hold
README.md's limits give the cases that the program is known to miss.

1. Records with different publication identifiers are never merged, in whichever of the places in README.md they give them, even through a third record resembling both, or by a verdict.
2. Author order is preserved.
3. Every record that's read ends up in exactly one entry, so the records kept plus the duplicates removed equal the records read.
4. Merging loses no identifier, and leaves nothing blank that one of the copies had.
5. No output overwrites a search of this run, or my verdicts.
6. A damaged export is refused rather than half read, and exports that are joined without a line break are read whole or refused.
7. Words that stand in for pages never replace a real page, and never keep two copies apart.
8. A number that follows an ordinary word is never a PMID or a PMCID.
9. Two abstracts that one search lists under one DOI, with titles that aren't similar, never become one entry unless a PMID, a PMCID or my verdict connects them.
10. A DOI alone never unites two records whose authors and first pages both disagree, even through a third record.
11. Every verdict is obeyed, or the run is refused: two records that I call the same are in one entry, and two that I call different never are.
12. An entry gains a mark only with `--mark-searches`, and then it names every search of this run that found it, and gains none for one that didn't.
13. When I give the bibliography as a search in a later run, each entry has just the identifiers that it was written with.

## Other rules that a user would notice
Reading:
- A blank file is a search that found nothing. A folder's hidden files are skipped.
- Searches that would have the same name go by their whole paths.
- Exports are UTF-8, or UTF-16 with a byte-order mark. A line that's neither is read as Windows-1252, with a warning. A zero byte stops the run, and so does a file that joins UTF-16 to another encoding.
- In MEDLINE and EndNote, text counts as between records only if it starts at the margin after a blank line, and no more of the record's tags follow. After EndNote's %X or %Z it's another paragraph. A Web of Science header is noticed anywhere.
- A missing ER line, a Web of Science header (FN) without its EF, a RIS or EndNote tag or a malformed PT line outside any record, or a second title in a format with no ER lines stops the run.
- Whatever follows it, so does a line of any record that ends like `TY  - JOUR`, and a MEDLINE line that ends with `PMID-` and one word.
- In a file that joins several formats, only the MEDLINE records count in the rule about SO, and the last of them is checked.
- In RIS, a line that's just `ER` is a keyword or part of an abstract. It ends a record only in a file that never spells ER with its dash, and that ends with a line break.
- In an author's field, `; ` starts another name, and so does a line at the margin that has a comma. Any other line continues the name. AU and A1 are one list, unless they're exactly alike.
- Unknown RIS tags are carried along. The other formats keep only the fields that their readers list, so some are dropped though RIS has a tag for them, such as EndNote's research notes.

Identifiers:
- An ISSN, a chapter's ISBN and an accession number aren't identifiers.
- `PUBMED` in C3 has to be in capitals. If several links or notes give a DOI or a PMID, only the first counts.
- The labels PMID and PMC may be in any case. A field for either may list both, as in `PMID: 1; PMCID: PMC3`. If it gives a number, its other words are dropped. Before its first number, punctuation such as the dash of `PMID - 1` is no word.
- A field may hold several links. A PubMed link may have `?term=` or `list_uids=` before the number, and a doi.org link's query and fragment are no part of the DOI.
- In UR, L2, L3 and M3, a DOI that's followed by a full stop, a space and another link is whole, as in `https://doi.org/10.1000/a. https://press.example/9`. In a DO field it's set aside. MEDLINE's AID and LID have their spaces removed, so no DOI is set aside there.
- The brackets that may end a DOI are `)`, `]`, `>` and `}`. A `[pii]` line may be in any case. It's dropped from a DOI's field that gives a DOI, and in a link or a note it follows a semicolon.

Pages:
- A Roman numeral has to be well formed, so "ill" and "civil" aren't pages. Within one field, `S-12` and `bmjopen-2019-030123` are each a single page.
- An SP and an EP such as `3-1` and `3-12` are two pages of one part. Only the first of them is compared, and it agrees with a plain `3`.
- Where the first page is missing, or words stand in for it, a real last page is compared only with other last pages. It completes a copy that has only an earlier first page, and if no copy has a first page, it's written as an EP alone.
- Web of Science's article number is the page of a record that has no real first page.

Matching:
- A record that could go two ways joins the stronger match, or the earlier on a tie. A sparse record never unites two that disagree, unless a shared identifier connects them.
- A record with several values in one scheme, such as two ISBNs, conflicts with one that has only some of them.
- Author lists agree if the first authors match, and so do at least half of the shorter list. "Anonymous" and "et al." aren't authors.
- Two names with the same letters aren't one person's if their first words differ, as with Chen GY and Cheng Y.
- A volume or an issue is compared by its leading number, and is unknown if it has none. So "Suppl 1" and "Suppl 2" are both unknown issues.
- Years may be one apart if the journal is the same, as for a paper that was online before it was printed.
- The same first page, with the same volume or last page, outweighs a different journal or type, or a year that's one off.
- A GEN and a book disagree if both give ISBNs and share none, and then they differ in "isbn". If either gives none, they don't disagree. Only a shared DOI, PMID or PMCID, or a verdict, outweighs different ISBNs. A record with no type counts as a GEN.
- Any dash in a title counts as a hyphen, so the en dash of "HER2– cancer" is a sign. Several signs in one place are compared in order, so +/- is opposite to -/-. A dash with spaces that both titles have isn't compared.
- A missing title doesn't make a DOI a supplement's. A record that has such a DOI and no title joins the first abstract that it can.
- Once a PMID or a PMCID has joined two titles that aren't similar under a supplement's DOI, further copies may have either title, so long as rule 9 holds.
- If only their authors and first pages keep two records with one DOI apart, a copy that matches both for the same reason joins the one whose authors or first page it has, so long as it disagrees on neither.

Verdicts:
- Headings may be in any case, and spaces around a heading, a verdict or a source don't count. A row may have fewer or more cells than there are headings. A needed heading that comes twice stops the run.
- A verdicts file may be in any encoding that an export may.
- If an export is given twice, a verdict holds for both readings of its records.
- After a `different`, a copy that has the same reason to join both records joins the one that it's identical to, in everything that matching compares. If that's both or neither, it joins the earlier.
- A copy follows its identical record before any other, and the log shows it as merged with that one. A `same` can't move it to the other entry unless a `different` parts it from that record.
- The `same` rows are applied in the order that they're read, and the first that can't be obeyed is named. A row is the log's reason only if it unites two entries.
- When an old output is searched for verdicts, any text under a verdict heading counts, and so does a file with that heading that can't be read to its end. An old output that can't be read at all stops the run too.

Pairs to check:
- A row names the earlier record first. Rows are in order of that record and then the other, and the same order picks two entries' "earliest two records".
- A title, a citation and "differs in" are those of the row's records, and not of their entries. A missing title isn't similar to any, and missing authors don't agree with any.

Marks:
- A mark is any DB line that begins with `Search:`. It names no database, so it never decides whether a bare number is a PMID. Nor does it count when records are compared as exact copies.
- In a merged entry, carried marks stand with the other DB lines, and of two that differ only in case the first is kept.
- A mark leaves out any spaces at the end of the search's name, and has `TY -` for `TY  -`, so that a later run reads it back as it was written.
- Searches with one name, such as an export that's given twice, share one mark.

Writing:
- Entries come in the order in which their publications were first read, as UTF-8 with one line for each value.
- The longest title, journal and abstract win. Of titles with the same letters and digits, one with a sign wins, even if it's in capitals. If several have one, the most signs win, not counting a dash between spaces.
- The title `[Not Available]` and the abstract `[No abstract available]`, in any case and with or without a full stop after them, are written only if no copy has anything else there. Such a title isn't kept as TT.
- The year, volume, issue and pages come from the copy that best knows its place in print. Keywords, links, notes and ISSNs are pooled, and a title that's quite different is kept as TT.
- Author lists are never interleaved. The longest gives the order, so a name that only a shorter list has is left out.
- DOIs are written in lower case, a PMID as `AN  - PMID:123` and a PMCID under C2.
- A carried number that would be read back as a PMID is written as a note, such as `N1  - ID: 999`. That happens to Embase's ID in an entry that has Ovid MEDLINE's DB and no PMID.
- In a book's entry, an ISBN that only a chapter or an article gave is written as a note, such as `N1  - SN: 9780804429573`.
- In the log, each record is shown as merged with the one that connects it to its entry's first record, so every merge has a row.
- An output may not lie in a search's folder, even by way of a link to a file that doesn't exist yet. Each output file is replaced whole or not at all.
