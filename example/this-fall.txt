want
  makdous: 12 jars
  spiced labneh balls: 6 jars
  pepper paste: 2 jars

stock
  makdous: 1 jar
  pepper paste: 150 g
  olive oil: 3 l
  coarse salt: 1 kg
  garlic: 4 cloves
