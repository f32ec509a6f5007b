# Scorebook
A ball-by-ball cricket scorebook for the terminal, in which any earlier delivery can be corrected.
