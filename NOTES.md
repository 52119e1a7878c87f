# Notes

## Open questions
- **Does "section 4" still point to the same provisions when its subsections change?** Here a
  subsection that's inserted or replaced amends section 4, so the reference follows section 4. If a
  subsection is repealed, or is moved into or out of what's cited, the reference goes to a clerk.
- **Does a replaced section stay the same provision?** Here it does, so references follow it. To have
  them go to a clerk, repeal the section and insert another.
- **May the code's numbering have gaps?** Here it may not, since the first meeting would close them
  all. A gap is entered as a section headed "Reserved".

## What must always hold
1. A rewritten reference points to the same provisions as before, even if a range becomes a list.
2. A reference to a repealed section always goes to a clerk.
3. Apart from numbers, references and adopted changes, no wording changes.
4. Every adopted instruction is applied to the section that had its number before the meeting, unless
   the chief clerk sets it aside to resolve a clash. No other section is lost, doubled or moved.
5. Only the chief clerk commits, only when nothing is left to resolve, and only the draft that they saw.
6. A meeting is applied once, and a committed edition never changes.
