# Ham sandwich
40 Ham: ham.txt
80 Bread: acme/bread.txt
5 Butter
10 Lettuce
