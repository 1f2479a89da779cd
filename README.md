# padplan

Designs the steps to which a messenger rounds attachment sizes upward, trading wasted bytes against
how many files look alike in size.
