# The 50 ml flask as it's sold: with a pump and a cap, in a carton.
volume 50
headspace 3
tilt 25

# Weights are in grams. Each center and top is above the mouth, and the depth is below it.
pump 6 center 4 top 14 bore 9 depth 18
cap 15 center 10 top 24
carton 90 50

adjust sole 40 from 16 to 44
adjust belly 44 from 30 to 60
adjust chest 44 from 24 to 60
adjust heel 8 from 4 to 25
adjust shoulder 8 from 4 to 30
adjust neck 15 from 10 to 20
fit body 45 from 2 to 90

wall 2.5
base 6
foot sole

bowl heel belly
straight body chest
dome shoulder neck
straight 12 neck
