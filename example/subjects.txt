# The most keywords that a picture may have.
limit: 8

# A subject is indented below its broader subject. Its synonyms follow the equals sign.
Nature
  Animals = animal, wildlife
    Birds = bird
      Crane (bird) = sandhill crane, common crane
      Heron = grey heron
      Kite (bird) = red kite
      Feathers = plumage
      Nest = nesting
    Fish
      Bass (fish) = sea bass
      Trout
    Mammals
      Seal (animal) = harbor seal
  Landscape = scenery
    Wetland = marsh, swamp, fen
      Reeds
    River = stream
      Bank (river) = riverbank
    Coast = shore, beach
Industry
  Construction = building site
    Machinery = machine
      Crane (machine) = tower crane, gantry
      Excavator = digger
    Scaffolding = scaffold
    Hard hat = helmet
  Shipping = freight, cargo
    Harbor = harbour, port, docks
    Container
Business
  Finance = money
    Bank (finance)
  Documents
    Seal (stamp) = wax seal
Leisure
  Music = concert, band
    Instruments
      Bass (instrument) = double bass, bass guitar
      Drums = drummer
  Toys
    Kite (toy)
  Crafts
    Origami = folded paper
      Crane (origami) = paper crane
  Drinks
    Port (wine)
People
  Workers = worker, crew
  Children = child, kids
Time of day
  Sunrise = dawn
  Sunset = dusk
  Night
