<!doctype html>
<html lang="en">
<head>
  <meta charset="utf-8">
  <meta name="viewport" content="width=device-width, initial-scale=1">
  <title>Specimen Localities</title>
  <meta name="description" content="Turns the place on an old museum label into coordinates, with an honest circle of uncertainty.">
  %SCRIPTS%
  %STYLES%
</head>
<body></body>
</html>
