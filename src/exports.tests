import ./tagged { Damage }

fn converted(text: Str) -> Text {
  read("x", text).map(hit => ris.write(hit.reference)).join("").replace("ER  - \n", "ER\n")
}

test "a MEDLINE export" {
  medline_text = """
    PMID- 101
    OWN - NLM
    IS  - 1365-2869 (Electronic)
    VI  - 29
    IP  - 3
    DP  - 2020 Jun
    TI  - Sleep in shift workers: a
          randomised trial.
    PG  - 1123-9
    LID - S0140(20)1 [pii]
    LID - 10.1000/Sleep.1
          [doi]
    FAU - Zorn, Zoe
    AU  - Zorn Z
    CN  - Night Study Group
    AU  - Ames A
    TA  - J Sleep Res
    JT  - Journal of sleep research
    EIN - J Sleep Res. 2021. doi: 10.1000/other. PMID: 999
    MH  - Sleep
    PMC - PMC7
    AID - 10.1000/sleep.1 [doi]

    PMID- 102
    OWN - NLM
    BTI - Dreams

    OWN - ERIC
    TI  - Naps
    """

  expect converted(medline_text) == """
    TY  - JOUR
    AU  - Zorn, Zoe
    AU  - Night Study Group,
    AU  - Ames A
    TI  - Sleep in shift workers: a randomised trial.
    T2  - Journal of sleep research
    PY  - 2020
    VL  - 29
    IS  - 3
    SP  - 1123
    EP  - 1129
    DO  - 10.1000/sleep.1
    AN  - PMID:101
    C2  - PMC7
    SN  - 1365-2869 (Electronic)
    J2  - J Sleep Res
    N1  - Erratum in: J Sleep Res. 2021. doi: 10.1000/other. PMID: 999
    KW  - Sleep
    DA  - 2020 Jun
    ER

    TY  - BOOK
    TI  - Dreams
    AN  - PMID:102
    ER

    TY  - JOUR
    TI  - Naps
    ER


    """
}

expect read("x", "PMID- 1\nTI  - A\n\nTI  - B") fails Damage { line: 4, problem: :second_title }
expect read("x", "PMID- 1\nTY  - JOUR\nER  -\nPMID- 2").map(hit => hit.source.line) == [1, 2, 4]
