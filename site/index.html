<!doctype html>
<html lang="en">
<head>
  <meta charset="utf-8">
  <meta name="viewport" content="width=device-width, initial-scale=1">
  <meta name="description" content="A river-keeping game: breed mussels whose lures tempt the fish that can carry their young upstream.">
  <link rel="icon" href="/icon.svg">
  <title>Mussels Need a Ferry</title>
  %SCRIPTS%
  %STYLES%
</head>
<body></body>
</html>
