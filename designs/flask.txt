# A 50 ml flask. Lengths are in millimeters, volumes in milliliters and angles in degrees.
volume 50
headspace 3
tilt 25

adjust sole 34 from 16 to 44
adjust belly 40 from 30 to 60
adjust chest 40 from 24 to 60
adjust heel 8 from 4 to 25
adjust shoulder 8 from 4 to 30
fit body 45 from 2 to 90

wall 2.5
base 6
foot sole

# The sections, from the foot up. Each has its height, and the diameter of its top.
bowl heel belly
straight body chest
dome shoulder 15
straight 12 15
