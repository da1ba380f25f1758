# Which Kind of Crane

A keyword review queue for the terminal, which maps photographers' loose tags to an agency's
vocabulary.
