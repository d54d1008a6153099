# A table to start from. It isn't complete: the store has to check it against its own products.
milk: butter, buttermilk, casein, caseinate, cheddar, cheese, cream, crème fraîche, ghee, lactose
milk: mozzarella, parmesan, whey, yogurt, yoghurt
egg: albumen, mayonnaise
wheat: durum, semolina, spelt
gluten: barley, oat, rye
soy: soya, soybean, tofu
peanut: groundnut, peanut butter
nut: almond, almond milk, brazil nut, cashew, hazelnut, macadamia, pecan, pistachio, walnut
fish: anchovy, cod, salmon, tuna
shellfish: crab, lobster, prawn, shrimp
mollusc: clam, mussel, oyster, squid
sesame: tahini
celery: celeriac
mustard:
lupin:
sulfite: sulphite, metabisulfite, metabisulphite, sulfur dioxide, sulphur dioxide, E220, E223

except: butter bean, cocoa butter, shea butter, coconut cream, coconut milk, cream of tartar
except: crab apple, oyster mushroom, gluten free
