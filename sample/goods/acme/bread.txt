Ingredients: WHEAT flour, water. Contains: WHEAT. May contain SESAME.
