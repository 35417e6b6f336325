# ramps

A library for C that turns a stack of infrared detector readings into a brightness for each pixel.
