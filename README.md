# deli-label

Turns a supplier's ingredient statement into text for a deli scale's label. It marks the allergens in the store's own table, wraps the wording, and reports wherever the supplier's emphasis disagrees with the table. It can also make one label for a dish from several suppliers' statements, and use capitals for a scale that has no bold.

Build it with `stet build`, which writes tmp/main. Then:

    $ tmp/main --allergens sample/allergens.txt --width 32 --lines 8 sample/brownie.txt
    sample/brownie.txt:1:59: "BUTTER" is emphasized by the supplier, but is an exception in the table
    sample/brownie.txt:2:30: "butter" is not emphasized by the supplier, but is milk in the table
    Ingredients: Dark Chocolate 32%
    (cocoa mass, sugar, Cocoa
    BUTTER, emulsifier [<b>SOYA</b>
    lecithin]), <b>butter</b> (<b>milk</b>), <b>EGGS</b>
    12.5%, <b>WHEAT</b> flour, cream of
    tartar.
    May contain <b>PEANUTS</b>.

The label goes to standard output, and reports go to standard error. The marks take no room. The width is 40 unless you give one, and without `--lines` a label may be any length.

Each file is one statement, in English and UTF-8. With no file, it reads standard input. With several, each gets the heading `==> FILE <==`, and a bad one doesn't stop the rest.

| Exit code | Meaning, from best to worst |
|-|-|
| 0 | Every label is ready. |
| 1 | Every label was written, but a supplier's emphasis disagrees with the table. |
| 3 | A statement or a recipe needs review, and got no label. The report says why, such as unbalanced brackets or too little room. |
| 2 | An option, the table or a recipe is wrong, or a file can't be read. |

## The table

    # An allergen, and the other phrases that mean it
    milk: butter, buttermilk, cream
    peanut: peanut butter
    except: cocoa butter, cream of tartar

Phrases match whole words, whatever their capitals, accents and hyphens, and may be listed in the singular or in the regular plural. So "butter" finds "BUTTERS" and "almonds" finds "almond", but "buttermilk" needs its own entry. So does each form of a word such as "loaf" or "tomato", whose plural doesn't follow the rule in NOTES.md. A form that you list keeps its own meaning, so if "bitters" finds a "bitter" that you don't want, add "except: bitter".

The phrase with the most words decides, and an allergen wins a tie. Only what's in the table is marked, and sample/allergens.txt is just a start.

A statement goes for review if reading across its hyphens, with or without spaces beside them, finds an allergen that those words don't otherwise have. So "ground-NUT", "pea- nuts" and "E- 150d" do, if the table has them. "hazel-NUTS", which is nut either way, and "SULPHUR-DIOXIDE" get their labels. It also goes for review if reading a blank line or a page break as a space finds such an allergen, as when one comes between "sulphur" and "dioxide".

A table is refused, with exit code 2 and the line's number, if an allergen's name or phrase has a bracket of any shape, or its name starts with a number and a full stop. So write `nut: tree nuts, almond, cashew`, and not `1. nut: tree nuts (almond, cashew)`. Exceptions, such as "butter (cocoa)", and comments may have brackets.

## Warnings

A warning starts a line of its own. The program knows wordings such as "may contain", "traces of" and "made in a factory". It also knows any sentence that begins with "may" or "might" and then "also", "have", "be" or "come", as "May have come into contact with nuts" does.

Where brackets with a warning follow an ingredient, with no full stop between, they may hold its own ingredients too. So the statement goes for review if they hold a semicolon, or if they hold a comma and their first word isn't "may". "Pecorino (not suitable for vegetarians; MILK, salt)." goes for review, and "chocolate (may contain NUTS, MILK)." gets a label.

NOTES.md says what counts as a warning or as a supplier's emphasis, and what else goes for review.

## Dishes

With `--goods FOLDER`, each file, or standard input, is a recipe, and gets one label. This is sample/sandwich.txt:

    # Ham sandwich
    40 Ham: ham.txt
    80 Bread: acme/bread.txt
    5 Butter
    10 Lettuce

Each line is a part: its weight in whole grams, its name, and optionally a colon and its statement's file inside the folder. Blank lines and lines that start with # are skipped.

A weight has no unit. So a line is bad if its name's first word is g, grams, kg, ml, l, oz, lb or lbs, in any capitals, with or without a full stop. That word runs to white space or the name's end, so "Gram flour", "Pound cake" and "L-cysteine" are names. So is "kilo Potatoes", since no other unit is known.

    $ tmp/main --allergens sample/allergens.txt --goods sample/goods sample/sandwich.txt
    Bread (<b>WHEAT</b> flour, water), Ham (Pork,
    salt), Lettuce, <b>Butter</b>.
    Contains: <b>milk</b>, <b>wheat</b>.
    May contain <b>SESAME</b>.

- **The parts** go heaviest first, with ties in the recipe's order. A part's brackets hold all of its statement but the warnings, a leading "Ingredients:", a final full stop or comma, and any sentence that's just "Contains" and allergens' names from the table. So "Contains: MILK and EGGS." goes, but "Contains WHEY." stays. Outside brackets, "Contains:" at the start of a line begins a sentence, even if the line before has no stop. Where a blank line or a warning divided the statement, or a sentence went from after a line with no stop, a comma is added, unless there's a full stop, comma, semicolon or colon already.
- **"Contains:"** names each allergen that's in a part's name, or in its statement outside the warnings. They're in the table's order, and spelled as in their first rows. With no allergens, there's no such line.
- **The warnings** follow word for word, in the order of the parts. Only the first is printed of those that differ just in capitals, emphasis, spacing or a final full stop.

`--width` and `--lines` apply to the whole label. Disagreements are reported as for each statement alone. A part's name is read like a statement and marked, but never reported.

A recipe goes for review if any of its statements or names would, if a name has a warning, or if nothing is left for a part's brackets. It also does if a warning begins in the middle of both a sentence and a line, as in "Rind not suitable for consumption.", unless it has brackets of its own. A bad line, a file that's unreadable or outside the folder, or a recipe with no parts gives exit code 2. One run tells you of every such line and file.

## Capitals

For a scale that has no bold, `--capitals` prints no marks, and puts each allergen in capitals, with its accents.

    $ echo 'Potatoes, <b>crème fraîche</b>, salt. May contain **mustard**.' |
        tmp/main --allergens sample/allergens.txt --capitals
    Potatoes, CRÈME FRAÎCHE, salt.
    May contain MUSTARD.

Only allergens are emphasized, so any other word that has two capitals in a row is printed in small letters. "Cocoa BUTTER" becomes "Cocoa butter", and "EDTA" becomes "edta". "Potatoes" and "vitamin A" stay as they are.

It works for a statement, for a batch and with `--goods`, where it also covers the parts' names, the "Contains:" line and the warnings. A batch's headings don't change, and disagreements still quote the supplier's spelling.

## Limits

Each of these can give a wrong label with exit code 0, so read a new label before you use it.

**In the table**
- `#` ends a row, so "Yellow #5, E102" loses E102.
- A range, an "and" or tabs make one phrase. "E220-E228" doesn't find E220, and "cashew and walnut" doesn't find walnut.
- A second `-a` replaces the first.
- Punctuation must match, so "E220" doesn't find "E.220".
- A hyphen doesn't cover every spelling. "ground-nut" doesn't find "groundnut", and "sulphur - dioxide" doesn't find "sulphur dioxide", so list those too.
- A longer phrase gives only its own allergens. If "almond milk" is a nut, "almond milk chocolate" has no milk.

**In pasted text**
- A zero-width space joins two words, as in "skimmedmilk". A soft hyphen before a space leaves one in two, as in "al monds". Neither is marked.
- Tabs and bullets aren't commas, so an exception or a warning reaches across them.
- An exception reaches across a line break too. The lines "Sugar, cocoa" and "butter, salt." are read as cocoa butter.
- Damaged or cut text gets a label, as "crÃ¨me" and "Rice, salt. Contains:" do.
- HTML comments and the outer marks of `**_milk_**` are printed.

**In warnings**
- One in wording that the program doesn't know, such as "Could have touched NUTS.", stays with the ingredients.
- One takes the rest of its sentence, even in "Flour, this may contain NUTS, MILK." If it ends its line with a comma, it takes the next line too.
- One can take the ingredients that share its brackets, as in "pesto (made in our kitchen from basil and CASHEWS)." and "chocolate (may contain NUTS, sugar, MILK)." After a full stop, it takes whatever they hold.
- One ends early at "1.", at an initial, at an abbreviation that the program doesn't know, or at a blank line after ":-" or after a food. The rest is printed as ingredients.
- A line break can part "free from" from "traces of NUTS", which then becomes a warning.

**In dishes**
- A recipe's line with no colon is just a name, so "5 Ham; ham.txt" has none of the ham's ingredients.
- "Ingredients list:" leaves "list:" in the part's brackets.
- "Contains:" counts every mention outside a warning, even "Free from nuts". It misses any ingredient that a warning took.

**In printing**
- A line can break inside "125,5g".
- `--capitals` keeps "see ingredients in bold", though the label has no bold.
- With `--capitals`, the allergen "E220" looks no different from "E330". Nor does one stand out in a script that has no capitals.

## What's proved

The numbers are those of the rules in NOTES.md. Each rule says what's proved, and then what's only tested.

Several rules share one gap: **where a sentence or a warning ends is mostly only tested.** They hold of a statement as the program divided it. If it takes an ingredient for part of a warning, that ingredient is printed with the warning, and is left out of a dish's brackets and "Contains:" line. If it ends a warning early, the rest counts as ingredients.

### A statement

These hold for every statement and every table, from the statement's bytes to the text that's printed.

1. **The wording is kept.** Apart from white space, invisible characters, emphasis tags, asterisks and underscores, the label has all of the statement's characters, in order. It adds only its own marks and line breaks, and words with white space between them stay apart. Asterisks and underscores are all kept too, if none comes just before a letter, a digit, or an opening bracket or quote. Otherwise, telling a footnote's mark from the supplier's emphasis is only tested.
2. **The label fits.** No line's words and spaces take more columns than the label has, counted as a terminal would, and there are no more lines than it holds. Where a line may break, and taking the fewest lines, are only tested.
3. **The longest phrase decides.** None of the table's phrases is overlooked, unless the statement is divided in the middle of it, as it can be at a blank line or a page break, or a hyphen splits it. Sending the statement for review if that hides an allergen is only tested. An exception hides an allergen only if it's longer. Without `--capitals`, the label's marks are around just the words that this makes allergens. Reading the table's rows into phrases, adding their plurals and singulars, finding where a word ends, and ignoring capitals and accents are only tested.
4. **Warnings have their own lines.** No wording that's recognized as a warning, or as a hint of one such as "traces", starts on a line of ingredients. A warning's lines hold just that wording, any lead-in such as "Allergy advice:", and the rest of its sentence, whatever that says. One that's in brackets straight after an ingredient, with no full stop between, has no semicolon, and no comma outside a number unless its first word is "may". Which wordings are recognized, which words count as an ingredient there, and sending any other warning with unclear bounds for review, are only tested. So is finding a sentence that begins "May have" or the like after an abbreviation, a stop inside brackets or a line with no stop.
5. **Unbalanced brackets get no label.** A label is printed only if the brackets in the statement as it was written balance, and no part of one is printed for a statement that goes for review. Which characters open and close each shape of bracket is only tested.
6. **Disagreements are reported.** Every word whose emphasis disagrees with the table is quoted in a report that says how, and each report points at such a word. Words that can't name a food, such as "Ingredients", aren't reported. When a label is printed, so is a line for each report, and the exit code is 0 only if there were none. What counts as the supplier's emphasis, which words can't name a food, and the text of those lines are only tested.

### A dish

A label is printed only if every line of the recipe gave a part, and no piece of one is printed otherwise. The whole label is wrapped and printed as in rule 2.

The rules below start from each part's statement once it has been read. It's only tested that this is the whole statement in the file that the recipe names, read as it would be alone.

8. **"Contains:" has the right allergens.** An allergen is chosen for it exactly when one of its phrases is the longest for some word, in a part's name or outside the warnings of a part's statement. Ignoring capitals, and writing the chosen names on the line, once each, in order and emphasized, are only tested.
9. **Every part is there, whole.** The label begins with each part once, heaviest first and with ties in order, as its name and then its own brackets. Those hold the statement's words outside its warnings, in order and with the same marks. Spaces, commas and full stops may differ. All else that can be missing is a leading "Ingredients:", and sentences that have only "Contains", allergens, "and" and punctuation. Which of those go, and where the spaces and commas are, are only tested. That the brackets within a part balance is checked on every run.
10. **Every warning is there, on lines of its own.** After the parts and "Contains:" come just the parts' warnings, word for word. Each is printed, unless it counts as a repeat of one that is. What counts as a repeat, the warnings' order, and refusing one that can't be moved are only tested.

### With `--capitals`

The rules above hold of the wording before its case is changed, and rule 2 holds of it afterward.

11. **Allergens are in capitals, and no marks are added.** Every word keeps its place. Each word that would have been marked is put in capitals. Any other word with two capitals in a row is put in small letters, and the rest are either kept or put in small letters. Which of the rest are kept, spotting two capitals in a row, and changing the case of a word that isn't plain ASCII, such as "crème", are only tested. It's also only tested that a supplier's own wording can't put a `<b>` or `</b>` on the label.

## What else is only tested

The proofs don't say that a sound statement gets a label. A test draws statements with nested brackets, footnotes, suppliers' marks and warnings, and compares the command's label, exit code and number of reports with a model's. Rule 7, that an allergen is found in the singular and in the plural, is tested on drawn tables against a model. Rule 12, that a hyphen or a break never hides an allergen, is tested on drawn tables and wording, against a model that tries every reading. Refusing any other word that a hyphen splits, or a list with no commas, is only tested. Reading the options, the files and a recipe's lines, keeping to the goods folder, and going through a batch, are too. Another test draws recipes, and compares their labels, exit codes and numbers of reports with a model's. Drawn statements and recipes are both tried with and without `--capitals`.

Indexes, arithmetic and a few helpers' `require` lines are checked at run time, and the proofs don't cover a run that one of those stops.
