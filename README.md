# triangles
A Stet package that counts a network's triangles, peels out its tightly knit communities and suggests missing links.
