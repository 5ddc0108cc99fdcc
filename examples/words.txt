arson
basin
cabin
camel
canoe
carol
cedar
ensue
erase
essay
fleet
float
mason
nerve
noose
novel
risen
rouse
route
scale
scarf
scent
sheet
tenet
tenor
trend
