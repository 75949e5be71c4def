<!doctype html>
<html lang="en">
<head>
  <meta charset="utf-8">
  <meta name="viewport" content="width=device-width, initial-scale=1">
  <meta name="description" content="In a mosaic forest, a lyrebird hands down the sounds of roadworks long after the road has gone quiet.">
  <meta name="theme-color" content="#0b1416">
  <title>After the Road Crew Left</title>
  %SCRIPTS%
  %STYLES%
</head>
<body></body>
</html>
