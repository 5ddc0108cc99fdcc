# crossfill

A command that fills a crossword grid with words from a dictionary service. So far it reads a grid
and lists its slots.
