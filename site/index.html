<!doctype html>
<html lang="en">
<head>
  <meta charset="utf-8">
  <meta name="viewport" content="width=device-width, initial-scale=1">
  <title>Rafts of Bubbles</title>
  <meta name="description" content="Reshape a raft of bubbles to catch the wind, and beat a rival sea snail to the food.">
  <link rel="icon" href="/icon.svg">
  %SCRIPTS%
  %STYLES%
</head>
<body></body>
</html>
