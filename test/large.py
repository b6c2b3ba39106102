#!/usr/bin/env python3
# Runs the built program on a large review whose true duplicates are known, and on pile-ups of
# records that are all alike. It runs in an empty folder.
import collections, csv, os, random, re, subprocess, sys

PAPERS = int(sys.argv[1]) if len(sys.argv) > 1 else 20_000
rng = random.Random(1)


def word():
    return "".join(rng.choice("bcdfghklmnprstv") + rng.choice("aeiou") for _ in range(rng.randint(2, 4)))


WORDS = [word() for _ in range(5000)]


def new_paper(number):
    first_page = rng.choice([1, rng.randint(1, 3000)])
    return dict(
        number=number,
        title="Editorial" if number % 50 == 0 else " ".join(rng.choices(WORDS, k=10)).capitalize(),
        authors=[(word().title(), word().title()) for _ in range(rng.randint(1, 8))],
        journal=rng.choice(WORDS[:200]).title(),
        year=rng.randint(2000, 2026),
        volume=rng.randint(1, 99),
        first=str(first_page),
        last=str(first_page + rng.randint(1, 20)),
        abstract=rng.choices(WORDS, k=200),
    )


def wrap(words, indent):
    return ("\n" + indent).join(" ".join(words[at:at + 8]) for at in range(0, len(words), 8))


def medline(p):
    shared = len(os.path.commonprefix([p["first"], p["last"]])) if len(p["first"]) == len(p["last"]) else 0
    return (
        f"PMID- {p['number'] + 1}\nTI  - {wrap(p['title'].split(), ' ' * 6)}.\n"
        + "".join(f"AU  - {surname} {given[0]}\n" for surname, given in p["authors"])
        + f"TA  - J {p['journal']}\nDP  - {p['year']} Jan\nVI  - {p['volume']}\n"
        + f"PG  - {p['first']}-{p['last'][shared:]}\nAB  - {wrap(p['abstract'], ' ' * 6)}\n"
        + f"OT  - paper {p['number']}\n\n"
    )


def ris(p):
    return (
        f"TY  - JOUR\nTI  - {p['title']}\n"
        + "".join(f"AU  - {surname}, {given}\n" for surname, given in p["authors"])
        + f"T2  - Journal of {p['journal']}\nPY  - {p['year']}\nVL  - {p['volume']}\n"
        + f"SP  - {p['first']}\nEP  - {p['last']}\nDO  - 10.1000/{p['number']}\n"
        + f"AB  - {' '.join(p['abstract'])}\nKW  - paper {p['number']}\nER  - \n\n"
    )


def web_of_science(p):
    names = "\n   ".join(f"{surname.upper()}, {given[0]}" for surname, given in p["authors"])
    return (
        f"PT J\nAU {names}\nTI {wrap(p['title'].upper().split(), '   ')}\n"
        + f"SO JOURNAL OF {p['journal'].upper()}\nPY {p['year']}\nVL {p['volume']}\n"
        + f"BP {p['first']}\nEP +\nDE paper {p['number']}\nER\n\n"
    )


def run(exports, *options):
    for name, text in exports.items():
        with open(name, "w") as file:
            file.write(text)
    command = [os.environ["PROGRAM"], *exports, "-o", "out.ris", "--log", "log.csv", *options]
    tables = subprocess.run(command, check=True, stdout=subprocess.PIPE, text=True).stdout
    with open("out.ris") as file:
        return tables, file.read().split("ER  - \n")[:-1]


def expect_counts(tables, entries, read, kept):
    assert f"{read} records read = {kept} kept + {read - kept} duplicates removed" in tables, tables
    assert len(entries) == kept


def read_rows(name):
    with open(name, encoding="utf-8-sig", newline="") as file:
        return list(csv.DictReader(file))


def save_verdicts(rows):
    with open("verdicts.csv", "w", newline="") as file:
        writer = csv.DictWriter(file, rows[0].keys(), delimiter=";")
        writer.writeheader()
        writer.writerows(rows)


# Each paper has its number as a keyword, which shows what was merged.
papers = [new_paper(number) for number in range(PAPERS)]
found = {form: rng.sample(papers, PAPERS * 2 // 3) for form in (medline, ris, web_of_science)}
exports = {form.__name__: "".join(map(form, hits)) for form, hits in found.items()}
tables, entries = run(exports)
times_found = collections.Counter(p["number"] for hits in found.values() for p in hits)
expect_counts(tables, entries, sum(times_found.values()), len(times_found))
for entry in entries:
    [number] = re.findall(r"^KW  - paper (\d+)$", entry, re.M)
    surnames = [name.title() for name in re.findall(r"^AU  - (\w+)", entry, re.M)]
    assert surnames == [surname for surname, _ in papers[int(number)]["authors"]], entry
    del times_found[int(number)]
assert not times_found

# Each entry gains a line for each search that has its paper, and nothing else changes.
marks = collections.defaultdict(str)
for form, hits in found.items():
    for p in hits:
        marks[p["number"]] += f"DB  - Search: {form.__name__}\n"
marked = [entry + marks[int(re.search(r"^KW  - paper (\d+)$", entry, re.M)[1])] for entry in entries]
assert run(exports, "--mark-searches") == (tables, marked)

# The bibliography is itself an export, and has no duplicates left.
assert run({"again.ris": "".join(entry + "ER  - \n" for entry in entries) + "\n"})[1] == entries

# Every paper has a reworded copy, and each pair gets a verdict.
doubted = papers[:PAPERS // 2]
exports = {
    "a.ris": "".join(map(ris, doubted)),
    "b.txt": "".join(web_of_science({**p, "title": "On " + p["title"]}) for p in doubted),
}
expect_counts(*run(exports, "--pairs", "pairs.csv"), 2 * len(doubted), 2 * len(doubted))
rows = read_rows("pairs.csv")
assert [row["title"] for row in rows] == [p["title"] for p in doubted]
save_verdicts([{**row, "verdict": ["same", "different"][at % 2]} for at, row in enumerate(rows)])
tables, entries = run(exports, "--verdicts", "verdicts.csv", "--pairs", "pairs.csv")
expect_counts(tables, entries, 2 * len(rows), 2 * len(rows) - len(rows[::2]))
assert tables.endswith(f"removed\nVerdicts: {len(rows[::2])} same, {len(rows[1::2])} different\nPairs to check: 0\n")
entry_of = {row["source"]: row["entry"] for row in read_rows("log.csv")}
for at, row in enumerate(rows):
    assert (entry_of[row["source"]] == entry_of[row["other source"]]) == (at % 2 == 0), row

# One verdict parts two titles under one DOI, and each has many copies that all differ a little.
exports = {
    name: "".join(ris({**papers[1], "title": title, "journal": f"Sleep {n}"}) for n in range(450))
    for name, title in [("a.ris", "Sleep in shift workers"), ("b.ris", "Schlaf bei Schichtarbeit")]
}
save_verdicts([{"verdict": "different", "source": "a.ris:1", "other source": "b.ris:1"}])
expect_counts(*run(exports, "--verdicts", "verdicts.csv", "--pairs", "pairs.csv"), 900, 2)

copies = PAPERS // 2
expect_counts(*run({"copies.ris": ris(papers[1]) * copies}), copies, 1)

twins = PAPERS // 10
expect_counts(*run({"twins.ris": "".join(ris({**papers[1], "number": n}) for n in range(twins))}), twins, twins)

# One team's abstracts on one page of a supplement, each found by two searches.
abstracts = [{**papers[1], "title": p["title"]} for p in papers[:PAPERS // 10] if p["title"] != "Editorial"]
exports = {"a.ris": "".join(map(ris, abstracts)), "b.ris": "".join(ris({**p, "last": ""}) for p in abstracts)}
expect_counts(*run(exports), 2 * len(abstracts), len(abstracts))

# Two papers with opposite signs, and many copies of each that all differ a little.
signed = [{**papers[1], "title": f"Outcomes in HER2{'+- '[n % 3]} cancer", "journal": f"Sleep {n}"} for n in range(900)]
expect_counts(*run({"signs.txt": "".join(map(web_of_science, signed))}), len(signed), 2)

crowd = {**papers[1], "authors": [(word().title(), word().title()) for _ in range(3000)]}
expect_counts(*run({"a": medline(crowd), "b": web_of_science(crowd), "c": ris(crowd)}), 3, 1)

keywords = "".join(f"\nkeyword {number}\n" for number in range(PAPERS * 10))
expect_counts(*run({"spaced.enw": f"%0 Book\n%K first\n{keywords}%T Sleep\n" * 3}), 3, 1)

# Many teams' abstracts with one title under one DOI, and a copy of each that has no page.
teams = [{**p, "number": 1, "title": "An unusual cause of pain", "first": f"S{p['number']}", "last": "",
          "authors": [(f"Team{p['number']}", "Ann")]} for p in papers[:PAPERS // 20]]
exports = {"a.ris": "".join(map(ris, teams)), "b.ris": "".join(ris({**p, "first": ""}) for p in teams)}
tables, entries = run(exports)
expect_counts(tables, entries, 2 * len(teams), len(teams))
assert [re.search(r"^AU  - Team(\d+)", entry, re.M)[1] for entry in entries] == [str(n) for n in range(len(teams))]
