# NAME  WIDTH  KIND
id          6  digits
name       40  text
balance     9  number
spare       8  filler
ending lf
