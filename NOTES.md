# Notes

## Open questions
- **Should a choice go to a clerk if its ranges stay whole, but a section moves from one group into
  another?** Here it does, since rule 11 outranks rewriting it. So "sections 4 or 5" gets a `moved`
  question when 5.1 moves into 4, though "sections 4 and 5" gets none.

## What must always hold
1. A reference is rewritten whole or not at all, and then points to the same provisions as before,
   even if a range becomes a list. An ordinance's own number stands for the section that it inserts.
2. A reference to a repealed section, or to a number under one, always goes to a clerk, wherever in a
   list or range that stands, and even if another section takes its number.
3. Apart from numbers, references and adopted changes, no wording changes.
4. Every adopted instruction is applied to the section that had its number before the meeting, unless
   the chief clerk sets it aside or gives it another place, to resolve a clash.
   No other section is lost, doubled or moved.
5. Only the chief clerk commits, only when nothing is left to resolve, and only the draft that they saw.
   A commit that names a digest saves just the text and table that were previewed with it, or nothing.
6. A meeting is applied once, and a committed edition never changes.
7. In a fixed code, a section's number changes only if an instruction moves it, or moves a section that
   it's inside. No meeting changes a code's numbering from fixed to sequential, or back.
8. In every edition, siblings' last parts rise, so no two sections share a number.
9. A reference that's taken to mean an added section points to that section in the new edition, whatever
   number it ends up with.
10. One ordinance's own numbers never settle a reference in another's wording, or in old wording.
11. Without a clerk, no rewrite changes which groups of sections an "or" chooses between.
12. The words of an exempt phrase never change without a clerk.
13. A reference with an own number is rewritten, or goes to a clerk, whenever that section ends up with
    another number.

## Other rules
- One meeting is open at a time. The code can be loaded again only while there are no meetings.
- A sequential code has no gaps. A gap is entered as a section headed "Reserved".
- A number in a request has at most 200 bytes, in either numbering.
- An inserted section takes its number from `as`, and can't give a `number` of its own. If a ruling gives
  it another place, its subsections keep their last parts.
- An ordinance gives a number twice if two of its insertions or moves give it, as whole numbers, even if
  a ruling then sets one aside or gives it another place.
- If a list with an own number needs a clerk for an old section's sake, the question has the reason that
  the old sections alone would give it, such as `repealed`.
- A choice that takes in a repealed section has the reason `repealed`, even if a range would be broken up.
- A replaced section is the same provision, so references follow it.
- A reference follows a section whose subsection is inserted or replaced. If a subsection is repealed,
  or is moved into or out of what's cited, the reference goes to a clerk.
- Of the six words after a reference, a number is one, and so is "Anti-Dumping", but a lone dash isn't.
  A law's name in the reference's own brackets counts too, as in "section 7 (Government Code)".
- A reference that runs on also names each section's number inside it that follows a comma, a
  semicolon, or a list or range word. So "sections 4, Dogs, 12, Hens, and 9" names 12, while "(Class 2
  dogs)" doesn't name 2. A number that lies under a section counts in such a place too. "1,000" isn't
  the number 1. Its question lists only the first 20 repealed sections that it spans, and each repealed
  or renumbered one that it has a number under.
- "Section 4, Dogs, through section 99" goes to a clerk for a change to any section on the way, though
  there's no section 99. In a fixed code, so does one that runs on from a gap to a bare number.
- A list is also doubtful if its last number has a comma ahead of it and a word behind, or starts a line
  after a semicolon, or if any number follows a comma once "and" or "or" has closed the list.
- Any other doubt about a reference comes before `unclear_number`, so "these sections 10 days", which is
  a plural with one number, has the reason `implied_range`.
- "Subsection 2" may mean section 2, or the subsection whose last part is 2 (in a fixed code, 02 or 002
  as well) of its own section, of any that it's inside, or of one that its passage cites. It goes to a
  clerk if it would point to other provisions under any of those readings, or if any subsection of its
  own section, of its parent or of a cited one is repealed, leaves or gets another last part.
- "Section 4.2 et seq." reaches to the end of section 4, and takes in a section that's inserted there.
- In a fixed code, "between sections 6.04.010 and 6.04.040" goes to a clerk if any section is inserted,
  moved or repealed from one number to the other, even if they're in gaps. A plural with one number, or
  "et seq." from a number in a gap, does so for any from there to the end of its parent. Read
  relatively, so does "between", a plural with one number, a range with an end in a gap, and a
  reference that runs on.
- A range covers everything in reading order from its first section to the end of its last. A section
  that's inserted or moved between two of its sections isn't part of it.
- A range between parts of sections, as in "4(b) through 9(a)", goes to a clerk rather than be broken up.
  So does "section 4 to section 9", which may be two references, unless it says "inclusive".
- Unless own numbers settle it, a reference to a number that no section had goes to a clerk if the
  meeting could change what it means, or if it's in newly adopted wording and is plain or has a blank.
  Otherwise it's left alone. A range that starts or ends at such a number, as "sections 2.2 through
  5.99" may, takes in every section whose number falls inside. In a fixed code, "section 6.4.25" goes
  to a clerk when a section becomes 6.04.025.
- These clash: two changes to one section (but not two repeals, or a move and a replacement), a change
  inside a repealed section, a move of a section into itself, and a place beside a section that moves.
- These clash only between ordinances: sharing a place, a place beside a repealed section, and a move
  out of a repealed section. They do so even if both ordinances make the repeal. Within an ordinance,
  sections that share a place keep their listed order.
- A `same_number` clash's `section` is the parent, and there's none at the top level. Two moves of one
  section to one number are only a `same_section` clash.
- A ruling on a `same_number` clash is refused only if it leaves one with the same parent, last part and
  instructions. So one that keeps two of three at that number is taken, and leaves a clash between
  those two. So is one that sends them all to one other number.
- Sections that a ruling puts in order in one place come after any others there. One that's sent to
  another place needs a new ruling if it shares that, even if it has been there before.
- A place beside a section that's moved or repealed means where that section used to be.
- "After 4" comes ahead of "before 5", and the two don't clash.
- Uploading or withdrawing an ordinance drops the rulings on its instructions.
- All answers lapse if the new numbering or an inserted section's wording changes, and one lapses if
  its passage or its question's words do. An answer holds for one meeting, while an exemption lasts.
- An answer's plain references have to exist in the draft, unless it repeats the reference's own words.
  It may keep any number of a doubtful or mismatched reference, such as the 30 of "sections 4 and 30
  days". An exempt phrase is mere wording there too.
- An answer may have numbers under the draft's sections whenever its reference had one under an old
  section, whatever the question's reason. A range between such numbers can't run backward.
- An answer may take 10,000 bytes, or twice the words that it replaces if that's more.
- A commit with a wrong digest gets `stale_revision` even if clashes or questions are left. While there's
  a clash there's no preview, so any digest is wrong.
- Where an exempt phrase matches only part of a word, as "Section 8 aid" does in "Section 8 aids", the
  reference is doubtful, with the reason `other_law`.
- An insertion nests at most 20 levels, and a meeting has at most 2,000 rulings.
