# Notes

## Open questions
- Should a hyphen that's written in the table also find wording that has none? Today "ground-nut" there finds "ground nut" but not "groundnut", and "sulphur - dioxide" doesn't find "sulphur dioxide". Rule 12 is taken to be about a supplier's hyphens, since every other label was to stay as it is.
- Should rule 12 cover an invisible soft hyphen before a space, as in "al monds"? Today that's unmarked. It's one of the reviews' other findings, which were to be left.

## Rules that must always hold
1. No ingredient is dropped, changed or reordered. A label that can't hold them all goes for review.
2. No line is wider than the label, and there are no more lines than it holds.
3. The longest matching phrase decides whether a word is an allergen, and only allergens are emphasized.
4. A warning that the program knows never shares a line with the ingredients, and no ingredient is dropped or reordered to set it apart.
5. A statement with unbalanced brackets goes for review, and gets no label.
6. Wherever the supplier's emphasis disagrees with the table, I'm told.
7. An allergen is found whether the table gives it in the singular or in its regular plural, unless the other form is listed with a meaning of its own.
8. A dish's "Contains:" line names every allergen that a part has outside its warnings, and no other.
9. Every part of a dish is on its label, with all of its ingredients in its supplier's order, and none of them strays into another part's brackets.
10. Every warning of every part is on the dish's label, and never shares a line with the ingredients or with "Contains:".
11. With `--capitals`, every allergen on the label is in capitals, and the label has no `<b>` or `</b>`.
12. Where a statement has one of the table's phrases, a hyphen in it, or a blank line or page break between its words, never hides its allergen.

## Other rules
Wording
- Without `--capitals`, the marks are `<b>` and `</b>`, which take no room, and the supplier's capitals are kept.
- A statement's label adds no words, not even "Ingredients:". Percentages are kept as written, and aren't added up.
- Only the supplier's emphasis marks, invisible characters and extra white space are removed.
- A line break is read as a space, even inside an exception such as cocoa butter. A blank line starts a new line, except inside brackets or beside a comma, a semicolon or a colon.
- A form feed or a vertical tab counts as a line break.
- Lines break at spaces, before an opening bracket, and after a comma, semicolon, colon, hyphen or slash. Punctuation stays with its word.

With `--capitals`
- A word that's no allergen, and has two capitals in a row, is printed wholly in small letters. That includes a part's name, an acronym such as "EDTA", "INGREDIENTS" and the first word of a sentence.
- A lone capital stays, as in "vitamin A" or "E330", unless an apostrophe joins it to the end of a word in capitals, as in "BAKER'S".
- A word is measured as it's printed, so "ß" takes two columns once it's "SS".
- Styled letters that have no other case, such as the mathematical bold in "𝐦𝐢𝐥𝐤", become plain ones when their word has to change case.

The table
- A row whose name starts with "except", as "exceptions" does, lists exceptions.
- An allergen's name is one of its phrases. A phrase may belong to several allergens.
- A phrase doesn't match across punctuation that it lacks, so "cocoa, butter" has dairy in it. A dash counts as a hyphen.
- A phrase's length is counted in words, and an allergen wins a tie with an exception. A number or an apostrophe counts as a word, and E220, E 220 and E-220 are the same.
- A plural adds -s, or -es after s, x, z, ch or sh, or turns a consonant's -y into -ies. In a phrase, it's the last word that changes.
- A name, a phrase or an exception also covers its plural, and every singular that has it as a plural. So "cookies" covers both "cookie" and "cooky". These count like any other phrase, but imply no further forms.
- A form that the table lists keeps its own meaning, and contradicts nothing. One that several rows imply has all of their allergens, even if an exception implies it too.
- A table is refused if it has no allergens, has a phrase as both allergen and exception, or has a phrase with quotes, a wildcard or the like.
- A name such as "1.2 Milk" counts as starting with a number and a full stop.

Warnings
- A warning starts with "may contain", "traces of", "not suitable for", "made in a factory" or a like wording in src/vocabulary.stet, along with a lead-in such as "Allergy advice: this product". It ends with its sentence. At most four words may come between "may" and "contain", or between "made in" and "factory".
- A sentence is also a warning if it begins with "may" or "might", after any lead-in, and the next word is "also", "have", "be" or "come". In the middle of a sentence, as in "colour (may have faded)", those words alone don't make one.
- After a line with no stop, an abbreviation such as "etc." or a stop inside brackets, such a sentence begins only if its first word has a capital. It doesn't begin after a line that ends with a comma, a colon or a joining word, nor inside a bracket that follows an ingredient. If capitals can't tell, as with "SALT" and then "MAY HAVE" on the next line, the statement goes for review.
- A warning needn't end with a full stop. So one that ends its line with a comma takes in the next line, and one that lists its foods with blank lines between them ends at the first. An abbreviation that src/vocabulary.stet lacks may also end one early.
- A warning's bullet, quotes and footnote marks stay with it. Its allergens are marked and compared too. "Contains milk" isn't a warning.
- For README.md's rule on a warning's brackets, they follow an ingredient even across a blank line or an exclamation mark, but not across an abbreviation's stop or another warning. Any word or number but a lead-in or "Ingredients" counts as an ingredient. The comma in "0,1%" doesn't count.
- Brackets that pass that rule, begin with a warning and end a sentence are a warning. Any other warning in brackets goes for review.
- So does a sentence that only hints at a warning, by words such as "may be present", "traces", "handles", "factory" or "cross-contamination".
- So does a warning in the middle of the ingredients, as in "flour, may contain nuts, milk", since moving it would reorder the wording.
- So does a warning with unclear bounds: one that runs into "Contains" or a heading, one with a line break that has no comma or joining word such as "and" beside it, one that a blank line cuts short, or one that may end at an abbreviation, as in "1% max. Sugar" or "nuts etc. Sugar".

The supplier's emphasis
- It's the tags b, strong, i, em and u, paired asterisks or underscores, or two capitals in a row, so an acronym is reported too. Footnote asterisks stay on the label, even straight after a closing mark, and so does a single mark between two letters, as in skimmed_milk_powder.
- An asterisk before a word and one after it, within one ingredient and the same brackets, are emphasis and not two footnotes. So those in `*cane sugar*` come off the label, and the words are reported unless they're allergens.
- Capitals don't count when all the ingredients are in capitals, unless they're all allergens. Any sentence but a warning counts among the ingredients, so in `PORK, SALT. Keep cold.` PORK and SALT are reported.
- It's compared word by word. Emphasis on words such as "Ingredients" and "may contain" isn't reported. A number is compared only if it has marks and isn't a percentage. Punctuation and the s in "goat's" aren't compared.
- A disagreement doesn't hold the label back. The table decides the marks.

These also go for review
- An unbalanced bracket of any shape. Those other than round, square and curly ones, such as 【 and 〔, count as one shape.
- A word that's wider than the label.
- A statement with no ingredients, or whose ingredients are on several lines with no commas.
- A line of up to three words with no comma, colon or stop, such as "Butter", if another food may start on the next line. That includes "Chickpeas" with "Contains: SESAME" on the next line, even in a dish.
- A word that's hyphenated across two lines, even by a soft hyphen or over a blank line, since it could be an allergen.
- A hyphen between two unmarked halves of a word in any allergen's phrase, as in "al- monds" or "di-oxide", or of a phrase such as "E - 220".
- A hyphen or a blank line that hides an allergen, as README.md says. Each hyphen in the phrase is tried both as a space and as nothing, and each blank line as a space. The words around it are read as they stand. So "ground-nut free" gets a label if "groundnut free" is an exception, and it doesn't help that peanuts are listed elsewhere in the statement.
- Text that isn't UTF-8, or has control characters or HTML other than those tags.

Recipes
- A weight is plain digits, up to 9,223,372,036,854,775,807, with white space after it. The name runs to the first colon. A colon with no file after it makes a bad line, and so does text that isn't UTF-8.
- A comment may be indented. A # later in a line is part of the name or the file.
- A file counts as outside the folder if its path has ".." in it, or if a link leads out of the folder.
- Every line is checked, even after a bad one, and the worst outcome gives the exit code. A statement that two parts use is reported for each.
- A part's name is kept whole, even if it ends with a full stop or says "Contains milk".

A part's brackets
- "Ingredients" is leading if only warnings come before it. The singular, "Ingredient", stays.
- A "Contains" sentence is left out only if it's outside brackets, and has a comma or "and" between its names. It may end with a full stop, an exclamation mark or nothing, or where a warning starts. One with "&", a footnote's mark or a word that the table makes an exception stays.
- "Contains:" at the start of a line begins a sentence whatever the line before ends with, even a comma or a colon. If that sentence is left out, and no stop came before it, it divides the statement as a blank line would, so that the foods on either side don't run together.
- A blank line divides a statement only where it would start a new line on that statement's own label. Only the last character before the division is looked at, so "salt.*" and "salt!" get a comma.
- Signs with no word or number count as nothing left.

A dish's "Contains:" line and warnings
- If two allergens' phrases tie as the longest for a word, both count.
- Names that differ in more than capitals, as "egg" and "eggs" do, are two allergens.
- After an abbreviation such as "etc." or "2 g.", a warning is in the middle of its sentence if it begins with a small letter.
- Warnings that differ in an accent, a bracket or a footnote's mark are both printed. So are "May contain shell fish" and "May contain shellfish".
