# deli-label

This command turns a supplier's ingredient statement into text for a deli scale's label. It marks the allergens that are in the store's own table, wraps the wording to fit, and reports wherever the supplier's emphasis disagrees with the table. When it can tell that a label wouldn't be safe, it prints none and asks for a person's review. It can also make one label for a dish from several suppliers' statements.

## Making a label

Run `stet build`, which writes the program to tmp/main. Then give it your table and a statement:

    $ tmp/main --allergens sample/allergens.txt --width 32 --lines 8 sample/brownie.txt
    sample/brownie.txt:1:59: "BUTTER" is emphasized by the supplier, but is an exception in the table
    sample/brownie.txt:2:30: "butter" is not emphasized by the supplier, but is milk in the table
    Ingredients: Dark Chocolate 32%
    (cocoa mass, sugar, Cocoa
    BUTTER, emulsifier [<b>SOYA</b>
    lecithin]), <b>butter</b> (<b>milk</b>), <b>EGGS</b>
    12.5%, <b>WHEAT</b> flour, cream of
    tartar.
    May contain <b>PEANUTS</b>.

The first two lines are reports, which go to standard error. The rest is the label, which goes to standard output.

The table decides which words are marked with `<b>` and `</b>`, and those marks take no room. The supplier's wording and capitals are kept, and only their emphasis marks, invisible characters and extra white space are removed. A warning, such as "may contain", "traces of", "not suitable for" or "made in a factory", gets lines of its own to the end of its sentence.

The width is 40 unless you give one, and without `--lines` a label may be any length. Each file is one statement, in English and UTF-8. With no file, the program reads standard input. With several, each gets the heading `==> FILE <==`, and a bad one doesn't stop the rest. The worst outcome gives the exit code, which is 1 in the example.

| Exit code | Meaning, from best to worst |
|-|-|
| 0 | Every label is ready. |
| 1 | Every label was written, but a supplier's emphasis disagrees with the table. |
| 3 | A statement or a recipe needs review, and got no label. |
| 2 | An option, the table or a recipe is wrong, or a file can't be read. |

Read [Limits](#limits) before you rely on a label. NOTES.md has the finer rules.

## The table

    # An allergen, and the other phrases that mean it
    milk: butter, buttermilk, cream
    peanut: peanut butter
    except: cocoa butter, cream of tartar

Only what's in the table is marked, and sample/allergens.txt is just a start. An allergen's name is one of its phrases, and a phrase may belong to several allergens. Where phrases overlap, the one with the most words decides, and an allergen wins a tie with an exception. So "cocoa butter" isn't dairy. "Cocoa, butter" is, since a phrase doesn't match across punctuation that it lacks.

Phrases match whole words, whatever their capitals, accents and hyphens, and may be listed in the singular or in the regular plural. So "butter" finds "BUTTERS" and "almonds" finds "almond", but "buttermilk" needs its own entry. So does each form of a word such as "loaf" or "tomato". A form that you list keeps its own meaning, so if "bitters" finds a "bitter" that you don't want, add "except: bitter".

A table is refused, with the line's number, if an allergen's name or phrase has a bracket of any shape, or its name starts with a number and a full stop. So write `nut: tree nuts, almond, cashew`, and not `1. nut: tree nuts (almond, cashew)`. Exceptions and comments may have brackets.

## What goes for review

A statement gets a report and no label in these cases:

- Its brackets don't balance.
- It takes too many lines, or has a word that's wider than the label.
- A hyphen, a blank line or a page break may split a word or hide an allergen, as in "ground-NUT".
- A warning can't be told apart from the ingredients, as in "Pecorino (not suitable for vegetarians; MILK, salt)."
- It has no ingredients, or they're on several lines with no commas.
- It isn't UTF-8, or it has control characters, or HTML tags or entities other than those for emphasis.

## Dishes

With `--goods FOLDER`, each file, or standard input, is a recipe, and gets one label. This is sample/sandwich.txt:

    # Ham sandwich
    40 Ham: ham.txt
    80 Bread: acme/bread.txt
    5 Butter
    10 Lettuce

Each line is a part. It gives a weight in whole grams with no unit, a name, and optionally a colon and the file of its statement inside the folder. Blank lines and lines that start with # are skipped.

    $ tmp/main --allergens sample/allergens.txt --goods sample/goods sample/sandwich.txt
    Bread (<b>WHEAT</b> flour, water), Ham (Pork,
    salt), Lettuce, <b>Butter</b>.
    Contains: <b>milk</b>, <b>wheat</b>.
    May contain <b>SESAME</b>.

- **The parts** go heaviest first, with ties in the recipe's order. A part's brackets hold all of its statement but the warnings, a leading "Ingredients:", a final full stop or comma, and any sentence that's just "Contains" and allergens' names from the table. So "Contains: MILK and EGGS." goes, but "Contains WHEY." stays.
- **"Contains:"** names each allergen that's in a part's name, or in its statement outside the warnings. They're in the table's order, and spelled as in their first rows. With no allergens, there's no such line.
- **The warnings** follow word for word, in the order of the parts. Only the first is printed of those that differ just in capitals, emphasis, spacing or a final full stop.

`--width` and `--lines` apply to the whole label. Disagreements are reported as for each statement alone. A part's name is read like a statement and marked, but never reported.

A recipe goes for review if any of its statements or names would, if a name has a warning, or if nothing is left for a part's brackets. It also does if a warning can't be moved out of its sentence, as in "Rind not suitable for consumption." A bad line, a file that's unreadable or outside the folder, or a recipe with no parts gives exit code 2. One run tells you of every such line and file.

## Capitals

For a scale that has no bold, `--capitals` prints no marks, and puts each allergen in capitals, with its accents.

    $ echo 'Potatoes, <b>crème fraîche</b>, salt. May contain **mustard**.' |
        tmp/main --allergens sample/allergens.txt --capitals
    Potatoes, CRÈME FRAÎCHE, salt.
    May contain MUSTARD.

Only allergens are emphasized, so any other word that has two capitals in a row is printed wholly in small letters, even at the start of a sentence. "Cocoa BUTTER" becomes "Cocoa butter", and "EDTA" becomes "edta". "Potatoes", "vitamin A" and "E330" stay as they are.

In a dish, this also covers the parts' names, the "Contains:" line and the warnings. A batch's headings don't change, and disagreements still quote the supplier's spelling.

## Limits

Each of these can give a wrong label with exit code 0, so read a new label before you use it.

**In the table**
- `#` ends a row, so "Yellow #5, E102" loses E102.
- A range, an "and" or tabs make one phrase. "E220-E228" doesn't find E220, and "cashew and walnut" doesn't find walnut.
- A second `-a` replaces the first.
- Punctuation must match, so "E220" doesn't find "E.220".
- A hyphen doesn't cover every spelling. "ground-nut" doesn't find "groundnut", and "sulphur - dioxide" doesn't find "sulphur dioxide", so list those too.
- A longer phrase gives only its own allergens. If "almond milk" is a nut, "almond milk chocolate" has no milk.

**In pasted text**
- A zero-width space joins two words, as in "skimmedmilk". A soft hyphen before a space leaves one in two, as in "al monds". Neither is marked.
- Tabs and bullets aren't commas, so an exception or a warning reaches across them.
- An exception reaches across a line break too. The lines "Sugar, cocoa" and "butter, salt." are read as cocoa butter.
- Damaged or cut text gets a label, as "crÃ¨me" and "Rice, salt. Contains:" do.
- HTML comments and the outer marks of `**_milk_**` are printed.

**In warnings**
- One in wording that the program doesn't know, such as "Could have touched NUTS.", stays with the ingredients.
- One takes the rest of its sentence, even in "Flour, this may contain NUTS, MILK." If it ends its line with a comma, it takes the next line too.
- One can take the ingredients that share its brackets, as in "pesto (made in our kitchen from basil and CASHEWS)." and "chocolate (may contain NUTS, sugar, MILK)." After a full stop, it takes whatever they hold.
- One ends early at "1.", at an initial, at an abbreviation that the program doesn't know, or at a blank line after ":-" or after a food. The rest is printed as ingredients.
- A line break can part "free from" from "traces of NUTS", which then becomes a warning.

**In dishes**
- A recipe's line with no colon is just a name, so "5 Ham; ham.txt" has none of the ham's ingredients.
- "Ingredients list:" leaves "list:" in the part's brackets.
- "Contains:" counts every mention outside a warning, even "Free from nuts". It misses any ingredient that a warning took.

**In printing**
- A line can break inside "125,5g".
- `--capitals` keeps "see ingredients in bold", though the label has no bold.
- With `--capitals`, the allergen "E220" looks no different from "E330". Nor does one stand out in a script that has no capitals.

## What's proved

`stet prove` shows that the following hold for every statement and every table. They take a statement as the program divided it into words, sentences and warnings, so they don't rule out the limits above. Nor do they cover a run that's stopped by a failed check, such as that of an index.

For a statement:

- **The wording is kept.** The label has all of the statement's characters in order, apart from white space, invisible characters, emphasis tags, asterisks and underscores. It adds only its own marks and line breaks, and words with white space between them stay apart.
- **Plain footnotes are kept.** If no asterisk or underscore comes just before a letter, a digit, or an opening bracket or quote, they all stay.
- **The label fits.** No line is wider than the label, counted as a terminal would, and there are no more lines than it holds.
- **The longest phrase decides.** No phrase of the table is overlooked, unless a hyphen splits it or the statement is divided in the middle of it, as it can be at a blank line or a page break. An exception hides an allergen only if it's longer. The marks are around just the words that this makes allergens.
- **Warnings have their own lines.** No wording that's recognized as a warning, or as a hint of one, starts on a line of ingredients. A warning's lines hold just that wording, any lead-in such as "Allergy advice:", and the rest of its sentence.
- **A warning in an ingredient's brackets has no semicolon.** Nor has it a comma outside a number, unless its first word is "may". This covers brackets straight after the ingredient, with no full stop between.
- **Unbalanced brackets get no label,** and no part of a label is printed for any statement that goes for review.
- **Disagreements are reported.** Every word that could name a food, and whose emphasis disagrees with the table, is quoted in a report that says how. Each report points at a word that disagrees. When a label is printed, so is a line for each report, and the exit code is 0 only if there were none.

For a dish, once its parts' statements have been read:

- **The label is whole, and it fits.** It's printed only if every line of the recipe gave a part, and no piece of it is printed otherwise.
- **Every part is there.** The label begins with each part once, heaviest first and with ties in order, as its name and then its own brackets.
- **A part keeps its ingredients.** Its brackets hold the statement's words outside its warnings, in order and with the same marks, though spaces, commas and full stops may differ. All else that can be missing is a leading "Ingredients:", and sentences that have only "Contains", allergens, "and" and punctuation.
- **The right allergens are chosen for "Contains:".** One is chosen exactly when one of its phrases is the longest for some word, in a part's name or outside the warnings of its statement.
- **Every warning is there, on lines of its own.** After the parts and "Contains:" come just the parts' warnings, word for word. Each is printed, unless it counts as a repeat of one that is.

With `--capitals`, all of that holds of the wording before its case is changed, and the label still fits afterward:

- **Allergens are in capitals, and no marks are added.** Every word keeps its place, and each that would have been marked is put in capitals. Any other with two capitals in a row is put in small letters, and the rest are either kept or put in small letters.

One more rule is checked on every run: the brackets within a dish's part balance.

## What's only tested

`stet test --scripts` tries the following on examples and on generated input, but nothing proves them.

- **Getting a label at all.** The proofs don't say that a sound statement or recipe gets one. Tests generate both, with and without `--capitals`, and compare the label, the exit code and the number of reports with a simple model's.
- **Reading the input.** This covers the options, the files, a batch, the table's rows and a recipe's lines. It also covers keeping to the goods folder, and giving each part the whole statement that it names, read as it would be alone.
- **Recognizing words.** This covers where a word ends, singulars and plurals, ignoring capitals and accents, and which characters are which brackets.
- **Finding sentences and warnings.** This covers which wordings are warnings, most of where a sentence or a warning begins and ends, and which words count as an ingredient before a warning's brackets.
- **Sending doubtful wording for review.** This covers split words, allergens that a hyphen or a blank line hides, lists with no commas, and warnings that have unclear bounds or can't be moved.
- **Reading the supplier's emphasis.** This covers what counts as emphasis, telling it from a footnote, which words can't name a food, and the text of a report's line.
- **Breaking lines.** This covers where a line may break, and taking the fewest lines.
- **Finishing a dish's wording.** This covers which headings and "Contains" sentences go, where the spaces and commas are, the warnings' order, and what counts as a repeat. It also covers writing the chosen allergens on the "Contains:" line, once each, in order and emphasized.
- **Changing case.** This covers spotting two capitals in a row, which other words keep their case, and words that aren't plain ASCII. It also covers keeping a supplier's own `<b>` off a label in capitals.
