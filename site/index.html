<!doctype html>
<html lang="en">
<head>
  <meta charset="utf-8">
  <meta name="viewport" content="width=device-width, initial-scale=1">
  <title>Jars Go Out of Fashion</title>
  <meta name="description" content="Dig twelve rubbish pits, and put them in time order by the rise and fall of their pottery.">
  <link rel="icon" href="/jar.svg">
  %SCRIPTS%
  %STYLES%
</head>
<body></body>
</html>
