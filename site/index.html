<!doctype html>
<html lang="en">
<head>
  <meta charset="utf-8">
  <meta name="viewport" content="width=device-width, initial-scale=1">
  <title>The Professor Only Rolls Downhill</title>
  <meta name="description" content="Get a brakeless unicyclist across a rope between two balloons by throwing laboratory equipment.">
  %SCRIPTS%
  %STYLES%
</head>
<body></body>
</html>
