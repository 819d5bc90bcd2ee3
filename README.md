# fancurve
A Stet package that reads the temperature files in a sensor tree, and writes its fans' duty files.
