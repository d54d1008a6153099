Ingredients: Dark Chocolate 32% (cocoa mass, sugar, Cocoa BUTTER,
emulsifier [SOYA lecithin]), butter (**milk**), EGGS 12.5%, WHEAT flour,
cream of tartar. May contain PEANUTS.
