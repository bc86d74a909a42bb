# One Photo, Many Crops
A full-screen terminal program that finds the best crop of a photograph for each banner and thumbnail shape.

    stet build
    tmp/main
