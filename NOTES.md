# Notes

## Rules that must always hold
1. No ingredient is dropped, changed or reordered. A label that can't hold them all goes for review.
2. No line is wider than the label, and there are no more lines than it holds.
3. The longest matching phrase decides whether a word is an allergen, and only allergens are emphasized.
4. A warning that the program knows never shares a line with the ingredients, and no ingredient is dropped or reordered to set it apart.
5. A statement with unbalanced brackets goes for review, and gets no label.
6. Wherever the supplier's emphasis disagrees with the table, I'm told.
7. An allergen is found whether the table gives it in the singular or in its regular plural, unless the other form is listed with a meaning of its own.
8. A dish's "Contains:" line names every allergen that a part has outside its warnings, and no other.
9. Every part of a dish is on its label, with all of its ingredients in its supplier's order, and none of them strays into another part's brackets.
10. Every warning of every part is on the dish's label, and never shares a line with the ingredients or with "Contains:".
11. With `--capitals`, every allergen on the label is in capitals, and the label has no `<b>` or `</b>`.
12. Where a statement has one of the table's phrases, a hyphen in it, or a blank line or page break between its words, never hides its allergen.

## Other rules
Wording
- A statement's label adds no words, not even "Ingredients:". Percentages are kept as written, and aren't added up.
- A line break is read as a space, and a form feed or a vertical tab counts as one. A blank line starts a new line, except inside brackets or beside a comma, a semicolon or a colon.
- Lines break at spaces, before an opening bracket, and after a comma, semicolon, colon, hyphen or slash. Punctuation stays with its word.
- Brackets other than round, square and curly ones, such as 【 and 〔, count as one shape.
- A line of up to three words with no comma, colon or stop, such as "Butter", goes for review if another food may start on the next line.

Split words
- A statement goes for review if a word or a phrase may be split in one of these ways. If several apply, the report is for the first in this list.
  - A word is hyphenated across two lines, even by a soft hyphen or over a blank line, and the next word isn't "and".
  - A hyphen joins two halves that aren't allergens themselves, and that make a word of any allergen's phrase, as in "di-oxide", or a whole phrase, as in "E - 220".
  - Reading across hyphens, blank lines and page breaks finds an allergen that those words don't otherwise have, even if it's elsewhere in the statement. Each hyphen is tried both as a space and as nothing, with or without spaces beside it, and each blank line as a space. The words around are read as they stand, so "ground-nut free" gets a label if "groundnut free" is an exception. Only here does a rare dash such as ― count as a hyphen.

The table
- A row whose name starts with "except", as "exceptions" does, lists exceptions.
- The usual dashes count as hyphens, and E220, E 220 and E-220 are the same.
- In a phrase's length, a number or an apostrophe counts as a word.
- A plural adds -s, or -es after s, x, z, ch or sh, or turns a consonant's -y into -ies. In a phrase, it's the last word that changes. An entry covers its plural and every singular that has it as a plural, so "cookies" covers both "cookie" and "cooky". These forms count like any other phrase, but imply no further ones, and never contradict one that's listed. A form that several rows imply has all of their allergens, even if an exception implies it too.
- A table is refused if it has no allergens, has a phrase as both allergen and exception, or has a phrase with quotes, a wildcard or the like. A name such as "1.2 Milk" counts as numbered.

Warnings
- A warning starts with a wording in src/vocabulary.stet, along with any lead-in such as "Allergy advice: this product". At most four words may come between "may" and "contain", or between "made in" and "factory". "Contains milk" isn't a warning.
- A sentence is also a warning if it begins with "may" or "might", after any lead-in, and the next word is "also", "have", "be" or "come". In the middle of a sentence, as in "colour (may have faded)", those words alone don't make one. After a line with no stop, an abbreviation such as "etc." or a stop inside brackets, such a sentence begins only if its first word has a capital. It doesn't begin after a line that ends with a comma, a colon or a joining word, nor inside a bracket that follows an ingredient. If capitals can't tell, as with "SALT" and then "MAY HAVE" on the next line, the statement goes for review.
- A warning's bullet, quotes and footnote marks stay with it. Its allergens are marked and compared too.
- A warning in brackets goes for review unless they begin with it and end a sentence. If they follow an ingredient with no full stop between, it also goes for review if they hold a semicolon, or if they hold a comma and their first word isn't "may". They follow an ingredient even across a blank line or an exclamation mark, but not across an abbreviation's stop or another warning. Any word or number but a lead-in or "Ingredients" counts as an ingredient, and the comma in "0,1%" doesn't count.
- A sentence goes for review if it only hints at a warning, by words such as "may be present", "traces", "handles", "factory" or "cross-contamination".
- A warning goes for review if its bounds are unclear. That's one in the middle of the ingredients, as in "flour, may contain nuts, milk", one that runs into "Contains" or a heading, one with a line break that has no comma or joining word such as "and" beside it, one that a blank line cuts short, or one that may end at an abbreviation, as in "1% max. Sugar" or "nuts etc. Sugar".

The supplier's emphasis
- It's the tags b, strong, i, em and u, paired asterisks or underscores, or two capitals in a row, so an acronym is reported too.
- An asterisk before a word and one after it are a pair if they're within one ingredient and the same brackets, as in `*cane sugar*`. Footnote asterisks stay on the label, even straight after a closing mark, and so does a single mark between two letters, as in skimmed_milk_powder.
- Capitals don't count when all the ingredients are in capitals, unless they're all allergens. Any sentence but a warning counts among the ingredients, so in `PORK, SALT. Keep cold.` PORK and SALT are reported.
- It's compared word by word. Emphasis on the words "may contain" isn't reported. A number is compared only if it has marks and isn't a percentage. Punctuation and the s in "goat's" aren't compared.

Recipes
- A weight is plain digits, from 1 to 9,223,372,036,854,775,807, with white space after it. The name runs to the first colon. A colon with no file after it makes a bad line, and so does text that isn't UTF-8.
- A name starts with a unit if its first word is g, grams, kg, ml, l, oz, lb or lbs, in any capitals, with or without a full stop. That word runs to white space or the name's end, so "Gram flour", "Pound cake", "L-cysteine" and even "kilo Potatoes" are names.
- A comment may be indented. A # later in a line is part of the name or the file.
- A file counts as outside the folder if its path has ".." in it, or if a link leads out of the folder.
- A statement that two parts use is reported for each.
- A part's name is kept whole, even if it ends with a full stop or says "Contains milk".

A part's brackets
- "Ingredients" is leading if only warnings come before it. The singular, "Ingredient", stays.
- A "Contains" sentence is left out only if it's outside brackets, and has a comma or "and" between its names. It may end with a full stop, an exclamation mark or nothing, or where a warning starts. One with "&", a footnote's mark or a word that the table makes an exception stays. Outside brackets, "Contains:" at the start of a line begins a sentence, whatever the line before ends with.
- A comma is added where the statement was divided, unless the last character there is a full stop, comma, semicolon or colon. So "salt.*" and "salt!" get one. It's divided by a warning, by a blank line that would start a new line on its own label, and by a "Contains:" line that's left out and had no stop before it.
- Signs with no word or number count as nothing left.

A dish's "Contains:" line and warnings
- If two allergens' phrases tie as the longest for a word, both count.
- Names that differ in more than capitals, as "egg" and "eggs" do, are two allergens.
- A warning can't be moved if it begins in the middle of both a sentence and a line, unless it has brackets of its own. After an abbreviation such as "etc." or "2 g.", it's in the middle of its sentence if it begins with a small letter.
- Warnings that differ in an accent, a bracket or a footnote's mark are both printed. So are "May contain shell fish" and "May contain shellfish".

With `--capitals`
- A lone capital is put in small letters only if an apostrophe joins it to the end of a word in capitals, as in "BAKER'S".
- A word is measured as it's printed, so "ß" takes two columns once it's "SS".
- Styled letters that have no other case, such as the mathematical bold in "𝐦𝐢𝐥𝐤", become plain ones when their word has to change case.
