expect lean([]) == 1.0 and lean([-500, 400]) == 1.0
expect lean([-30]) == 0.5 and lean([0]) == 0.0 and lean([75]) == 0.5
expect lean([-15, 120]) == 0.25

// Each bird is heard from the side that its tree is on.
expect Voice.woodpecker.pan < 0.0 < Voice.you.pan
