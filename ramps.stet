// Turns a stack of infrared detector readings into a brightness for each pixel.
