# deli-label

Turns a supplier's ingredient statement into text for a deli scale's label. It marks the allergens in the store's own table, wraps the wording, and reports wherever the supplier's emphasis disagrees with the table.

Build it with `stet build`, which writes tmp/main. Then:

    $ tmp/main --allergens sample/allergens.txt --width 32 --lines 8 sample/brownie.txt
    sample/brownie.txt:1:59: "BUTTER" is emphasized by the supplier, but is an exception in the table
    sample/brownie.txt:2:30: "butter" is not emphasized by the supplier, but is milk in the table
    Ingredients: Dark Chocolate 32%
    (cocoa mass, sugar, Cocoa
    BUTTER, emulsifier [<b>SOYA</b>
    lecithin]), <b>butter</b> (<b>milk</b>), <b>EGGS</b>
    12.5%, <b>WHEAT</b> flour, cream of
    tartar.
    May contain <b>PEANUTS</b>.

The label goes to standard output, and reports go to standard error. The marks take no room. The width is 40 unless you give one, and without `--lines` a label may be any length.

Each file is one statement, in English and UTF-8. With no file, it reads standard input. With several, each gets the heading `==> FILE <==`, and a bad one doesn't stop the rest.

| Exit code | Meaning, from best to worst |
|-|-|
| 0 | Every label is ready. |
| 1 | Every label was written, but a supplier's emphasis disagrees with the table. |
| 3 | A statement needs review, and got no label. The report says why, such as unbalanced brackets or too little room. |
| 2 | An option or the table is wrong, or a file can't be read. |

## The table

    # An allergen, and the other phrases that mean it
    milk: butter, buttermilk, cream
    peanut: peanut butter
    except: cocoa butter, cream of tartar

Phrases match whole words, whatever their capitals, accents and hyphens, and cover their regular plurals. So "butter" finds "BUTTERS", but "buttermilk" needs its own entry. The phrase with the most words decides, and an allergen wins a tie. Only what's in the table is marked, and sample/allergens.txt is just a start.

NOTES.md says what counts as a warning or as a supplier's emphasis, and what else goes for review.

## What's proved

These hold once a statement has been split into words and punctuation:

- The bracket check passes exactly when the brackets balance, and nothing is split into ingredients and warnings unless it passes.
- Setting warnings apart, looking words up and wrapping each keep every word, in order.
- Of the table's phrases that cover a word, the longest decides it. None is overlooked, and an exception hides an allergen only if it's longer.
- The lines that are laid out fit the label's width and length, and each section, whether ingredients or a warning, has lines of its own.
- The step that prints a label is never reached for a statement that goes for review.

## What's only tested

Reading the table; splitting text into words, and measuring them; ignoring capitals, accents and hyphens; carrying each phrase's decision back to the words as written; cutting sections where a warning starts and ends; reading and comparing the supplier's emphasis; taking the fewest lines, so that a label that could fit isn't refused; joining the steps, and writing the lines out with their marks. Indexes and arithmetic are checked at run time.
