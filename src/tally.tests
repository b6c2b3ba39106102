type Paper = u8 where it < 5

// Each search is a list of the papers that it found.
test "the counts match a plain model" (searches: [List<Paper>; 3]) {
  var search_of = List<Size>(), by_paper = Map<Paper, List<Size>>()
  for search, papers in searches {
    for paper in papers {
      by_paper.get_or_insert(paper, []).push(search_of.size)
      search_of.push(search)
    }
  }

  tally = count(by_paper.values(), search_of, 3)
  shared = overlap(by_paper.values(), search_of, 3)
  for a, papers in searches {
    found = Set.of(papers)
    new = found.count(paper => not searches[..a].any(earlier => earlier.has(paper)))
    expect tally.by_search[a] == Counts {
      read: papers.size,
      kept: new,
      repeats: papers.size - found.size,
      found_earlier: found.size - new,
    }

    expect shared.only[a] == found.count(paper => searches.count(other => other.has(paper)) == 1)
    for b, others in searches {
      expect shared.both[a][b] == found.count(paper => others.has(paper))
    }
  }
}

test "the tables" {
  publications: List<List<Size>> = [[0, 1, 3], [2], [4]]
  search_of: List<Size> = [0, 0, 0, 1, 1]
  expect report(
    ["pubmed", "scopus", "none"],
    count(publications, search_of, 3),
    overlap(publications, search_of, 3),
  ) == """
    Search    Read  Repeats  Found earlier  Kept  Only here
    1 pubmed     3        1              0     2          1
    2 scopus     2        0              1     1          1
    3 none       0        0              0     0          0
    Total        5        1              1     3          2

    Found by both  1  2  3
    1 pubmed       2  1  0
    2 scopus       1  2  0
    3 none         0  0  0

    5 records read = 3 kept + 2 duplicates removed

    """
}

expect counted(39999, "record") == "39999 records"
