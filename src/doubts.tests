fn doubts_in(text: Str) -> List<Doubt?> { read_all(text).map(reading => reading.doubt) }

test "a plain citation raises no doubt" {
  text = each(
    "Section 4 applies.",
    "See the Vehicle Code. Section 4 applies too.",
    "Notwithstanding section 4 of this Code, dogs may run.",
    "Section 4, THIS CODE and the City Code apply.",
    "Section 4 is in The\nMunicipal Code.",
    "Section 4 (this municipal Code) applies.",
    "The Act applies, as does section 4. Code officers enforce it.",
    "AS IN SECTION 4",
    "(B) Section 4 applies.",
    "A section 4 permit is needed.",
    "Sections 4 through 9 apply for 30 days.",
    "Sections 4, 5 and 7 apply.",
    "See §§ 4-9, 12.",
    "See sections 7(a)-(c) and 9.",
    "See section 4(a)-(c) through 9.",
    "See section 4 through section 9.",
    "See subsection 4.2(a).",
  )

  expect doubts_in(text) == [none]
}

test "a citation may be to another law" {
  text = each(
    "section 4 of the Vehicle Code",
    "section 4(a)-(c) of the vehicle code",
    "the Act, and section 4 thereof",
    "section 4 (Government Code)",
    "section 4(a)-(c), City Charter",
    "section 4 of this Code and the Act",
    "section 4 in this Act",
    "section 4 in the Springfield Municipal Code",
    "Sec. 4—Vehicle Code",
    "Government Code section 4",
    "42 U.S.C. § 4",
    "Rev. Stat.\u{a0}§ 4",
    "Article I, Section 8",
    "(Ord. 12, § 3)",
    "former section 4",
    "cross-section 4",
    "chapter 4",
  )

  expect doubts_in(text) == [:other_law]
}

const openings: List<Text> = ["§ ", "section ", "Section ", "Sec. ", "SEC. ", "subsection "]

test "a law that's named ahead of a citation is seen, whatever the opening word" {
  law = each(
    "the Vehicle Code",
    "42 U.S.C.",
    "Rev. Stat.",
    "Code Ann.",
    "(Ord. 12,",
    "(Ord. No. 1998-4,",
    "Ordinance 27-1,",
    "RESOLUTION NO. 5",
    "Public Law 93-383,",
  )

  expect doubts_in("{law} {each(openings)}4.2") == [:other_law]
}

test "a number ahead of a citation isn't a law's unless one is named in that sentence" {
  text = each("After 1998, section 4", "See Ordinance 12. Section 4", "In lot No. 5, Sec. 4")
  expect doubts_in(text) == [none]
}

test "citations in one list share the doubt that they're to another law" {
  expect doubts_in("section 4 and section 5 of the Act") == [:other_law, :other_law]
  expect doubts_in("Penal Code § 4 or § 5") == [:other_law, :other_law]
  expect doubts_in("section 3, section 4, section 5 or section 6, Penal Code")
    == [:other_law, :other_law, :other_law, :other_law]
  expect doubts_in("section 4 follows section 5 of the Act") == [:other_law, :other_law]
  expect doubts_in("section 4 closely follows section 5 of the Act") == [none, :other_law]
}

test "a number may not be a section's" {
  text = each(
    "raise the fee in section 4 to 10",
    "under section 4, 30 days are allowed",
    "under sections 4 and 5, 30 notices are sent",
    "sections 4 and 10 days",
    "raise the fees in section 4(a) through (c) to 10",
    "apply sections 4 and 5 to chapter 9",
    "apply sections 4 and 5 to Article 9",
    "section 4A",
    "section 4-9",
    "§§ 1-2-3",
    "sections 2.1-3",
    "sections 4,000",
    "sections 4 through 9, except 6",
  )

  expect doubts_in(text) == [:unclear_number]
}

test "a citation may mean more than it says" {
  expect doubts_in("section 4 et seq.") == [:open_ended]
  expect doubts_in("between sections 4 and 9") == [:implied_range]
  expect doubts_in("sections 4 (added in 1998) through 9") == [:implied_range]
  expect doubts_in("sections 4, Dogs, 9, Penal Code") == [:implied_range]
  expect doubts_in("subsection 2 of section 4") == [:relative, none]
}
