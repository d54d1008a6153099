# deli-label

Turns a supplier's ingredient statement into text for a deli scale's label. It marks the allergens in the store's own table, wraps the wording, and reports wherever the supplier's emphasis disagrees with the table.

Build it with `stet build`, which writes tmp/main. Then:

    $ tmp/main --allergens sample/allergens.txt --width 32 --lines 8 sample/brownie.txt
    sample/brownie.txt:1:59: "BUTTER" is emphasized by the supplier, but is an exception in the table
    sample/brownie.txt:2:30: "butter" is not emphasized by the supplier, but is milk in the table
    Ingredients: Dark Chocolate 32%
    (cocoa mass, sugar, Cocoa
    BUTTER, emulsifier [<b>SOYA</b>
    lecithin]), <b>butter</b> (<b>milk</b>), <b>EGGS</b>
    12.5%, <b>WHEAT</b> flour, cream of
    tartar.
    May contain <b>PEANUTS</b>.

The label goes to standard output, and reports go to standard error. The marks take no room. The width is 40 unless you give one, and without `--lines` a label may be any length.

Each file is one statement, in English and UTF-8. With no file, it reads standard input. With several, each gets the heading `==> FILE <==`, and a bad one doesn't stop the rest.

| Exit code | Meaning, from best to worst |
|-|-|
| 0 | Every label is ready. |
| 1 | Every label was written, but a supplier's emphasis disagrees with the table. |
| 3 | A statement needs review, and got no label. The report says why, such as unbalanced brackets or too little room. |
| 2 | An option or the table is wrong, or a file can't be read. |

## The table

    # An allergen, and the other phrases that mean it
    milk: butter, buttermilk, cream
    peanut: peanut butter
    except: cocoa butter, cream of tartar

Phrases match whole words, whatever their capitals, accents and hyphens, and may be listed in the singular or in the regular plural. So "butter" finds "BUTTERS" and "almonds" finds "almond", but "buttermilk" needs its own entry. So does each form of a word such as "loaf" or "tomato", whose plural doesn't follow the rule in NOTES.md. A form that you list keeps its own meaning, so if "bitters" finds a "bitter" that you don't want, add "except: bitter".

The phrase with the most words decides, and an allergen wins a tie. Only what's in the table is marked, and sample/allergens.txt is just a start.

## Warnings

A warning starts a line of its own. The program knows wordings such as "may contain", "traces of" and "made in a factory". It also knows any sentence that begins with "may" or "might" and then "also", "have", "be" or "come", as "May have come into contact with nuts" does.

NOTES.md says what counts as a warning or as a supplier's emphasis, and what else goes for review.

## Limits

Each of these can give a wrong label with exit code 0, so read a new label before you use it.

- **A warning in wording that the program doesn't know stays with the ingredients, and isn't reported.** "Pork, salt. Could have touched NUTS." comes out as one line.
- **An exception reaches across a line break,** since suppliers wrap their text. If "Sugar, cocoa" and "butter, salt." are two lines that lack a comma between them, they're read as cocoa butter, and the butter isn't marked.
- **A warning needn't end with a full stop,** so it can end in the wrong place. If the line "May contain NUTS," is followed by "sugar, water.", those ingredients are printed as part of the warning. If "May contain NUTS" is followed by a blank line and "EGG", the egg is printed as an ingredient.

## What's proved

These hold for every statement and every table, from the statement's bytes to the text that's printed. The numbers are those of the rules in NOTES.md, and each rule says where its proof stops.

1. **The wording is kept.** The label has the statement's characters in their order, and adds only its own marks and line breaks. That leaves out white space, invisible characters, emphasis tags, asterisks and underscores. Words with white space between them stay apart. If no asterisk or underscore comes just before a letter, a digit, or an opening bracket or quote, they're all kept too. Otherwise, telling a footnote's from the supplier's emphasis is only tested.
2. **The label fits.** No line's words and spaces take more columns than the label has, counted as a terminal would, and there are no more lines than it holds. Where a line may break, and taking the fewest lines, are only tested.
3. **The longest phrase decides.** Of the table's phrases that cover a word, within its list of ingredients or its warning, none is overlooked, and an exception hides an allergen only if it's longer. The label's marks are around just the words that this makes allergens. Reading the table, adding its plurals and singulars, finding where a word ends, and ignoring capitals and accents are only tested.
4. **Warnings have their own lines.** No wording that's recognized as a warning, or as a hint of one, starts on a line of ingredients. That includes a sentence that begins "may have" or the like, unless it follows an abbreviation, a stop inside brackets or a line with no stop, where finding it is only tested. A warning's lines hold just that wording, any lead-in and the rest of its sentence. Which wordings, hints and lead-ins are recognized is only tested. So is most of where a sentence ends, and sending a warning with unclear bounds for review.
5. **Unbalanced brackets get no label.** A label is printed only if the brackets in the statement as it was written balance, and no part of one is printed for a statement that goes for review. Which characters open and close each shape of bracket is only tested.
6. **Disagreements are reported.** Every word whose emphasis disagrees with the table is quoted in a report that says how, apart from the words that NOTES.md leaves out, and each report points at such a word. When a label is printed, so is a line for each report, and the exit code is 0 only if there were none. What counts as the supplier's emphasis, which words can't name a food, and the text of those lines are only tested.

## What else is only tested

The proofs don't say that a sound statement gets a label. A test draws statements with nested brackets, footnotes, suppliers' marks and warnings, and compares the command's label, exit code and number of reports with a model's. Rule 7, that an allergen is found in the singular and in the plural, is tested on drawn tables against a model. Refusing a word that a hyphen splits, or a list with no commas, is only tested. Reading the options and the files, and going through a batch, are too.

Indexes, arithmetic and a few helpers' `require` lines are checked at run time, and the proofs don't cover a run that one of those stops.
