<!doctype html>
<html lang="en">
<head>
  <meta charset="utf-8">
  <meta name="viewport" content="width=device-width, initial-scale=1">
  <title>Tracks Across the Keyboard</title>
  <meta name="description" content="A word game: read a robin's tracks across a snow-covered keyboard.">
  <meta name="theme-color" content="#151d38">
  <link rel="icon" href="/icon.svg">
  %SCRIPTS%
  %STYLES%
</head>
<body></body>
</html>
