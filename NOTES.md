# Notes

## Open questions
- **Does "section 4" still point to the same provisions when its subsections change?** Here a
  subsection that's inserted or replaced amends section 4, so the reference follows section 4. If a
  subsection is repealed, or is moved into or out of what's cited, the reference goes to a clerk.
- **Does a replaced section stay the same provision?** Here it does, so references follow it. To have
  them go to a clerk, repeal the section and insert another.
- **May the code's numbering have gaps?** Here it may not, since the first meeting would close them
  all. A gap is entered as a section headed "Reserved".

## What must always hold
1. A rewritten reference points to the same provisions as before, even if a range becomes a list.
2. A reference to a repealed section always goes to a clerk.
3. Apart from numbers, references and adopted changes, no wording changes.
4. Every adopted instruction is applied to the section that had its number before the meeting, unless
   the chief clerk sets it aside or gives it another place, to resolve a clash.
   No other section is lost, doubled or moved.
5. Only the chief clerk commits, only when nothing is left to resolve, and only the draft that they saw.
6. A meeting is applied once, and a committed edition never changes.

## Other rules
- One meeting is open at a time. The code can be loaded again only while there are no meetings.
- A range covers everything in reading order from its first section to the end of its last. A section
  that's inserted or moved between two of its sections isn't part of it.
- A range between parts of sections, as in "4(b) through 9(a)", goes to a clerk rather than be broken up.
- A reference to a number that no section had goes to a clerk if it's in newly adopted wording, or if
  the meeting could change what it means. Otherwise it's left alone.
- These clash: two changes to one section (but not two repeals, or a move and a replacement), a change
  inside a repealed section, a move of a section into itself, and a place beside a section that moves.
- These clash only between ordinances: sharing a place, a place beside a repealed section, and a move
  out of a repealed section. Within an ordinance, sections that share a place keep their listed order.
- A place beside a section that's moved or repealed means where that section used to be.
- "After 4" comes ahead of "before 5", and the two don't clash.
- Uploading or withdrawing an ordinance drops the rulings on its instructions.
- All answers lapse if the new numbering or an inserted section's wording changes, and one lapses if
  its passage or its question's words do. An answer holds for one meeting, while an exemption lasts.
- An answer's plain references have to exist in the draft, unless it repeats the reference's own words.
- An exempt phrase has to match exactly, including its case.
- An insertion nests at most 20 levels, and a meeting has at most 2,000 rulings.
