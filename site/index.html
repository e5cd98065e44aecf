<!doctype html>
<html lang="en">
<head>
  <meta charset="utf-8">
  <meta name="viewport" content="width=device-width, initial-scale=1">
  <title>Block Heights and Sunlight</title>
  <meta name="description" content="Paint a city block with buildings, and weigh floor area against the sun left to parks and neighbors.">
  %SCRIPTS%
  %STYLES%
</head>
<body></body>
</html>
