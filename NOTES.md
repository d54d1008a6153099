# Notes

## Open questions
- **Which marks does the scale understand?** SPEC.md names no scale. Labels use `<b>` and `</b>`, which take no room, because suppliers use asterisks for footnotes.
- **Should a label tidy the supplier's capitals?** It keeps them, since no rule can tell SUGAR from EDTA, or Salt from Parma.
- **What if two overlapping phrases are equally long?** Length is counted in words, and an allergen wins a tie with an exception.
- **What about a may-contain warning in the middle of the ingredients?** Moving it would reorder the wording, so the label goes for review.

## Rules that must always hold
1. No ingredient is dropped, changed or reordered. A label that can't hold them all goes for review.
2. No line is wider than the label, and there are no more lines than it holds.
3. The longest matching phrase decides whether a word is an allergen, and only allergens are emphasized.
4. A may-contain warning never shares a line with the ingredients.
5. A statement with unbalanced brackets goes for review, and gets no label.
6. Wherever the supplier's emphasis disagrees with the table, I'm told.
