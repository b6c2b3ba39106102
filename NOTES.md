# Notes

## Open questions about the spec
- **Which identifiers count?** The spec doesn't say. Here they are the DOI, the PMID, the PMCID and a whole book's ISBN. An ISSN or a chapter's ISBN names the container, and an accession number names a database's record, so those don't count.
- **Where does the third record go?** One that resembles two records with different identifiers joins the one that it matches more strongly, or the earlier on a tie. It could be left on its own instead.
- **What if two records give the authors in different orders?** The longest list is kept as it stands. Lists are never interleaved, so a name that only a shorter list has is left out.

## Rules that must always hold
1. Records with different publication identifiers are never merged, even through a third record resembling both.
2. Author order is preserved.
3. The records kept plus the duplicates removed equal the records read.
4. No paper goes missing: every record that's read ends up in exactly one record of the bibliography.
5. Merging loses no identifier, and leaves nothing blank that one of the copies had.
6. My exports are never overwritten, and a damaged one is refused rather than half read.
