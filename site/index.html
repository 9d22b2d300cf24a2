<!doctype html>
<html lang="en">
<head>
  <meta charset="utf-8">
  <meta name="viewport" content="width=device-width, initial-scale=1">
  <meta name="description" content="A doodled river runs through a year of tides, while one surfer tries to ride the wave to her own garden.">
  <title>A Year on the Bore</title>
  %SCRIPTS%
  %STYLES%
</head>
<body></body>
</html>
