species,distance_m
Cucurbita pepo,800
Phaseolus vulgaris,6
