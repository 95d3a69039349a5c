# The Snowman Unravels to Work

A command that draws a plotter blueprint of a snowman's walk to the office, as SVG.
