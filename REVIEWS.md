# Reviews

These have since been fixed: bugs 1, 2 and 3 of the first review, its finding about a unit in a recipe, and bug 1 of the second. The rest still stand.

## 2027-01-08, at b6972b7

I read the code and its claims, and ran the built program on about 90 statements, tables and recipes written by hand, with most statements tried both alone and in a dish. I also tried links, repeated and unreadable files, a label piped back in, and statements of up to 1 MB, none of which took 2 s. 80,000 random statements, alone and in a dish, with and without `--capitals`, gave no panic, lost food, overlong line or `<b>` on a label in capitals.

Every case below gives **exit code 0 and no report**, unless it says otherwise. The table is sample/allergens.txt unless another is given. "In a dish" means as the statement of the recipe `50 Part: FILE`. `\n` is a line break, and `\f` a form feed.

### Bugs, worst first

1. **A table with a list in brackets is accepted, and its allergens are missed.**
   - Input: the table `nut: tree nuts (almond, cashew, walnut)`, and the statement `Sugar, almond, walnut.`
   - Right: almond and walnut are marked and reported, or the table is refused with exit code 2, as one with `almond*` is. The owner listed both as nuts.
   - Got: `Sugar, almond, walnut.`, with nothing marked. The same table does find cashew, so it looks as if it works.
   - Likewise, the table `egg(s): mayonnaise` marks nothing in `Flour, egg, eggs.`, and neither `Milk (dairy): butter` nor `1. Milk: butter` finds "milk".

2. **Ingredients that share their brackets with a warning become part of it, and leave a dish's "Contains:" line.**
   - Input: `Basil, hard pecorino (not suitable for vegetarians; MILK, salt, rennet).`
   - Right: review, with exit code 3. NOTES.md allows only "brackets that hold only a warning", and "any other warning in brackets goes for review". Rules 4, 8 and 9 rule out this label too.
   - Got, in a dish: `Part (Basil, hard pecorino).`, and then the warning `(not suitable for vegetarians; <b>MILK</b>, salt, rennet).` There's no "Contains:" line. Alone, the three ingredients are on the warning's line too.
   - Likewise `Rice, chocolate (may contain NUTS; sugar, MILK).` and `Pasta, pesto (made in our kitchen from basil, CASHEWS, PARMESAN).`

3. **A page break or a blank line inside an allergen's phrase hides it.**
   - Input: `Apricots, preservative sulphur\n\fdioxide, salt.`, as in text from a PDF. `\n\n` does the same.
   - Right: "sulphur dioxide" is marked and reported, as it is across one line break, or the statement goes for review, as a word that's hyphenated over a blank line does. NOTES.md says only that a blank line starts a new line.
   - Got: both words unmarked. In a dish, it's `Part (Apricots, preservative sulphur, dioxide, salt).`, with no "Contains:" line.

4. **A warning with a numbered list is cut off at "1.", and its foods become ingredients.**
   - Input: `Rice, salt. May contain:\n1. NUTS\n2. MILK`, or `Rice, salt. May contain: 1. NUTS, 2. MILK.`
   - Right: the whole warning, or review, as when the list has dashes (rules 8 and 10).
   - Got, in a dish: `Part (Rice, salt. <b>NUTS</b> 2. <b>MILK</b>).`, then `Contains: <b>milk</b>, <b>nut</b>.`, then `May contain: 1.`

5. **An HTML comment is printed on the label.**
   - Input: `<!--StartFragment-->Sugar, <b>milk</b>, salt.<!--EndFragment-->`, as in copied HTML.
   - Right: review. NOTES.md says so of any HTML but the emphasis tags.
   - Got: a label with both comments on it. In a dish, `Sugar, <!-- was: EGG, --> salt.` also gives `Contains: <b>egg</b>.`

6. **Some of a supplier's paired marks stay on the label.**
   - Input: `Sugar, **_milk_**, salt.`, which is Markdown's bold italic.
   - Right: `Sugar, <b>milk</b>, salt.`, as for `***milk***`. NOTES.md makes paired asterisks and underscores emphasis, which is removed.
   - Got: `Sugar, **<b>milk</b>**, salt.`, or `Sugar, **MILK**, salt.` with `--capitals`.
   - Likewise, `_**milk**_` keeps its underscores, and `Pears, **St. Agur CHEESE**, salt.` its asterisks.

### For the owner to decide

These follow the rules as they're written, but could mislead a customer. Should any of them be refused, or go for review?

An allergen can be missed:
- **An exception reaches across a line break,** even into a heading. `Base: rice, coconut\nCream filling: sugar, oil.` is read as coconut cream, so the cream isn't marked.
- **A warning takes the rest of its sentence.** In a dish, neither `Rice, salt. May contain NUTS but does contain MILK.` nor `Potatoes, onion. Made on site with MAYONNAISE and MUSTARD.` gives a "Contains:" line. Nor does `Rice, salt. May contain NUTS,\nsugar, MILK.`
- **A recipe's line that lacks its colon is just a name.** `5 Ham; ham.txt` prints `Ham; ham.txt.`, with none of the ham's ingredients or allergens.
- **A zero-width space joins two words.** With U+200B between "skimmed" and "milk", the label has `skimmedmilk`, unmarked.
- **A range or an "and" in the table makes one phrase.** `sulfite: E220-E228` finds neither E220 nor E223, and `nut: almond, cashew and walnut` doesn't find walnut.
- **`--capitals` can leave an allergen looking plain.** `Salt, <b>E220</b>, E330.` prints as `Salt, E220, E330.` One that the table lacks loses its supplier's capitals, so `WHEATflour` prints as `wheatflour`, though that's reported, with exit code 1.

The label can say something else that's untrue:
- **A warning that's unknown or ends early stays with the ingredients.** In a dish, `Rice, salt. Made in a U.K. bakery that uses NUTS.` gives `Contains: <b>nut</b>.`, as "Free from NUTS" does. `Rice, salt. May contain:\n\nNUTS\n\nMILK` gives `Contains: <b>milk</b>.`
- **A supplier's line break can reverse a sentence.** In a dish, `Rice, salt. This product is free from\ntraces of NUTS.` gives the warning `traces of <b>NUTS</b>.` On one line, it goes for review.
- **A unit in a recipe is part of the name.** `1 kg Potatoes` weighs one gram, and is printed as `kg Potatoes`, after 50 grams of ham.

## 2027-01-08, at 8f4aea0

This second review is of the same code, so the findings above still stand. I ran the built program on about 130 more statements and tables written by hand, with hyphens, tabs, footnotes, headings and text cut short. I also tried repeated options, odd paths and links in the goods folder, and a full disk for the output.

These found nothing wrong:
- Four statements, rewrapped or respaced in 1,205 ways, kept their labels or went for review, both alone and in a dish.
- 520 labels of dishes, each used as a part of another dish, kept their "Contains:" lines and warnings. Each fitted `--lines` exactly, and went for review with one line fewer.
- A batch of 6,000 files took 0.1 s.

The notation is as above, and again every case gives **exit code 0 and no report**, unless it says otherwise.

### Bugs, worst first

1. **A hyphen can hide an allergen, so that peanuts are declared as tree nuts.**
   - Input: `Rice, ground-NUT oil.` or `Rice, ground- NUT oil.` The table has groundnut under peanut.
   - Right: review, with exit code 3, as for `al- monds`, or for this input with a line break after the hyphen. NOTES.md says so of "a hyphen within a line if it hides an allergen".
   - Got: a label with only NUT marked. In a dish, it has `Contains: <b>nut</b>.`, and no peanut.
   - Likewise `Sugar, pea- nuts, salt.` gives `Contains: <b>nut</b>.`, and `Rice, <b>shell- fish</b>, salt.` gives `Contains: <b>fish</b>.` Those two exit with 1, but their reports are only about emphasis.
   - Some longer phrases aren't marked at all. With the table `sulfite: E150d, E220`, `Sugar, colour E- 220.` goes for review, but `Sugar, colour E- 150d.` gets a plain label. So does `Sugar, hydrolysed vegetable - protein.` with the table `soy: hydrolysed vegetable protein`.

2. **A `#` in a phrase loses the rest of its row of the table.**
   - Input: the table `tartrazine: FD&C Yellow #5, E102`, and the statement `Sugar, colour (E102), salt.`
   - Right: E102 is marked and reported, or the table is refused with exit code 2. The owner listed it. README.md shows a comment only on a line of its own, and in a recipe a later `#` is part of the text.
   - Got: `Sugar, colour (E102), salt.`, with nothing marked, and no "Contains:" line in a dish.

3. **A warning in the middle of the ingredients takes the later ones, if it begins with "this" or "these".**
   - Input: `Flour, chocolate,\nthis may contain NUTS,\nMILK, sugar.`
   - Right: review, as it is without "this". NOTES.md says so of "a warning in the middle of the ingredients".
   - Got, in a dish: `Part (Flour, chocolate).`, and then `this may contain <b>NUTS</b>, <b>MILK</b>, sugar.` There's no "Contains:" line. Alone, the milk and sugar are on the warning's line too, even if the input is all on one line.

4. **"May contain:-" before a blank line loses all of its foods, which become ingredients.**
   - Input: `Rice, salt. May contain:-\n\nNUTS, MILK`, or the same with `May contain -` or `May contain traces of -`.
   - Right: the whole warning, as with a plain colon, or review, as with no sign at all. NOTES.md sends "one that a blank line cuts short" for review.
   - Got, in a dish: `Part (Rice, salt. <b>NUTS</b>, <b>MILK</b>).`, then `Contains: <b>milk</b>, <b>nut</b>.`, then `May contain:-`

5. **A dish cuts "Ingredients" out of a longer heading or a sentence, and prints what's left.**
   - Input, in a dish: `Ingredients list: Pork, salt.`
   - Right: `Part (Pork, salt).`, or the heading kept whole. README.md leaves out only a leading "Ingredients:".
   - Got: `Part (list: Pork, salt).`
   - Likewise `Ingredients - Pork, salt.` gives `Part (- Pork, salt).`, and `Ingredients marked * are organic. Pork*, salt.` gives `Part (marked * are organic. Pork*, salt).`

### For the owner to decide

No written rule forbids these, but they could mislead a customer. Should any of them be refused, or go for review?

An allergen can be missed:
- **A second table replaces the first.** With `-a sample/allergens.txt -a extra.txt`, where extra.txt is just `kiwi:`, nothing is marked in `Sugar, milk.`
- **One allergen's phrase keeps another off "Contains:".** With the rows `soy: soya` and `wheat: soy sauce`, a dish of `Rice, SOY SAUCE.` declares only wheat. With the sample table, `Rice, ALMOND MILK chocolate.` declares only nut.
- **A tab is only a space,** though a spreadsheet puts it between cells. `Sugar\tcoconut\tmilk\tsalt` prints as `Sugar coconut milk salt`, unmarked. The table `nut:\talmond\tcashew\twalnut` is accepted, and finds neither almond nor walnut.
- **Bullets don't count as commas.** Alone, `Rice • may contain NUTS • sugar • MILK` has its milk in the warning.
- **Damaged text gets a label.** `crÃ¨me fraÃ®che` is printed unmarked. So is "al monds" with a soft hyphen before its space. A file that's cut short, as `Rice, salt,` or `Rice, salt. Contains:`, passes too, and a dish turns the first into `Part (Rice, salt).`
- **Punctuation has to match.** Neither `E.220` nor `E202/220` is found as E220, and the phrase `brewer's yeast` finds neither `brewers yeast` nor `brewers' yeast`.

The label can say something else that's untrue:
- **An initial ends a warning.** In a dish, `Rice, salt. May contain NUTS, L. casei and MILK.` gives `Contains: <b>milk</b>.`, and the warning `May contain <b>NUTS</b>, L.`
- **A line can break inside a number.** At width 26, `Pork, salt. Made with 125,5g pork per 100g.` has the second line `5g pork per 100g.`
- **`--capitals` keeps "For allergens, see ingredients in bold."** That label has no bold, so a customer could take it to have no allergens.
